// What a finished slab is called.
pub table Grade | title: Str {
  cloudy        | "Cloudy"
  fine          | "Fine"
  flawless      | "Flawless"
}

pub fn Grade.of(caught: Size, total: Size) -> Grade {
  claim (result == :flawless) == (caught >= total)
  claim (result == :cloudy) == (4 * caught < 3 * total)

  if caught >= total { return :flawless }
  if 4 * caught >= 3 * total { :fine } else { :cloudy }
}

expect [8, 9, 11, 12].map(caught => Grade.of(caught, 12)) == [:cloudy, :fine, :fine, :flawless]
