// A still picture of a flask, with no dropper over it.
import ../rules/flask { Flask }
import ../rules/puzzle { Fleck }
import ./crystals
import ./dish
import ./flecks { paint_flecks }
import ./tools { Pen }

// After its last cell turns solid, a front takes up to this many ticks to touch the wall.
const settling_ticks = 30

pub fn paint_slab(pen: Pen, flask: Flask, flecks: [Fleck]) {
  dish.paint_liquid(pen, 0.0)
  crystals.paint_crystals(pen, flask, F64(flask.now + settling_ticks))
  paint_flecks(pen, flecks, flask, 0.0)
  dish.paint_glass(pen)
}
