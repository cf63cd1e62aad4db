// A still picture of a flask, with no dropper over it.
import ../rules/flask { Flask }
import ../rules/puzzle { Fleck }
import ../rules/seed { slowest_pace }
import ./crystals
import ./dish
import ./flecks { paint_flecks }
import ./tools { Pen }

pub fn paint_slab(pen: Pen, flask: Flask, flecks: [Fleck]) {
  dish.paint_liquid(pen, 0.0)

  // After the last cell turns solid, a front still has up to a cell to cross to touch the wall.
  crystals.paint_crystals(pen, flask, F64(flask.now + slowest_pace))
  paint_flecks(pen, flecks, flask, 0.0)
  dish.paint_glass(pen)
}
