// The mark of a flask that was solved unaided.
import icons { Icon }
import ./cabinet
import ./rules/level { Level }

pub view Star(level: Level) {
  if cabinet.kept.has_star(level) {
    <span class="star"><Icon name={icons.star}/>"Unaided"</span>
  }
}
