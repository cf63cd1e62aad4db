// The flasks that there are to play: twelve numbered ones, one for each day, and 100,000 wild ones.
// A level's name is enough to make its puzzle again, so it can be shared as a link.
import random
import time { Date }
import ./designer { Recipe }
import ./puzzle { Puzzle }
import ./seed { Mineral }

pub const lesson_count = 12
pub const wild_count = 100_000

pub type LessonNumber = Int where 1 <= it <= lesson_count
pub type WildNumber = Int where 0 <= it < wild_count

pub type Level = lesson(LessonNumber) | daily(Date) | wild(WildNumber)

// `number` picks one of the recipe's many puzzles.
data Lesson { title: Text, advice: Text, number: Int, recipe: Recipe }

const lessons: [Lesson; lesson_count] = [
  Lesson {
    title: "First Frost",
    advice: "Drop each seed as the dropper passes through its ring.",
    number: 107,
    recipe: Recipe { minerals: [:ruby, :sapphire], flecks_per_seed: 3, slack: 24, speed: 20.0 },
  },
  Lesson {
    title: "Head Start",
    advice: "The first crystal grows while you wait to drop the second.",
    number: 210,
    recipe: Recipe { minerals: [:citrine, :ruby], flecks_per_seed: 5, slack: 20, speed: 22.0 },
  },
  Lesson {
    title: "Three Corners",
    advice: "A crystal is quickest at its corners. The outline shows where they'll point.",
    number: 301,
    recipe: Recipe {
      minerals: [:sapphire, :citrine, :ruby],
      flecks_per_seed: 3,
      slack: 18,
      speed: 22.0,
    },
  },
  Lesson {
    title: "The Blade",
    advice: "An emerald shoots along its length, and walls off whatever is behind it.",
    number: 407,
    recipe: Recipe {
      minerals: [:ruby, :emerald, :citrine],
      flecks_per_seed: 4,
      slack: 16,
      speed: 23.0,
    },
  },
  Lesson {
    title: "Kite Weather",
    advice: "An amethyst races toward its long point, so drop it well behind its flecks.",
    number: 505,
    recipe: Recipe {
      minerals: [:amethyst, :sapphire, :citrine],
      flecks_per_seed: 4,
      slack: 14,
      speed: 24.0,
    },
  },
  Lesson {
    title: "Twins",
    advice: "A fleck only cares about color. Either ruby will do.",
    number: 605,
    recipe: Recipe {
      minerals: [:ruby, :sapphire, :ruby, :emerald],
      flecks_per_seed: 3,
      slack: 14,
      speed: 24.0,
    },
  },
  Lesson {
    title: "Stained Glass",
    advice: "Lost a fleck to the next crystal along? Drop that one a little later.",
    number: 707,
    recipe: Recipe {
      minerals: [:citrine, :amethyst, :emerald, :sapphire],
      flecks_per_seed: 4,
      slack: 12,
      speed: 25.0,
    },
  },
  Lesson {
    title: "Crossed Swords",
    advice: "When two blades meet, the one that got there first keeps going.",
    number: 805,
    recipe: Recipe {
      minerals: [:emerald, :ruby, :emerald, :amethyst],
      flecks_per_seed: 4,
      slack: 11,
      speed: 26.0,
    },
  },
  Lesson {
    title: "Full Spectrum",
    advice: "Leave some liquid for the last seed to land in.",
    number: 902,
    recipe: Recipe {
      minerals: [:amethyst, :sapphire, :emerald, :citrine, :ruby],
      flecks_per_seed: 3,
      slack: 10,
      speed: 27.0,
    },
  },
  Lesson {
    title: "Geode",
    advice: "The crosses on the path show where you dropped last time.",
    number: 1010,
    recipe: Recipe {
      minerals: [:amethyst, :citrine, :amethyst, :ruby, :sapphire],
      flecks_per_seed: 4,
      slack: 9,
      speed: 28.0,
    },
  },
  Lesson {
    title: "Hoarfrost",
    advice: "Find the rhythm first, and then mend one press at a time.",
    number: 1109,
    recipe: Recipe {
      minerals: [:sapphire, :emerald, :citrine, :ruby, :amethyst, :sapphire],
      flecks_per_seed: 3,
      slack: 8,
      speed: 30.0,
    },
  },
  Lesson {
    title: "Rose Window",
    advice: "Seven seeds, and very little room. Good luck.",
    number: 1203,
    recipe: Recipe {
      minerals: [:ruby, :citrine, :emerald, :sapphire, :amethyst, :ruby, :citrine],
      flecks_per_seed: 3,
      slack: 7,
      speed: 32.0,
    },
  },
]

pub fn all_lessons() -> List<Level> { List.filled_by(lesson_count, i => Level.lesson(i + 1)) }

// The level's name in an address, such as "3", "2027-01-09" or "wild-4821".
pub fn Level.slug(self) -> Text {
  match self {
    :lesson(number) => "{number}"
    :daily(date) => "{date}"
    :wild(number) => "wild-{number}"
  }
}

pub fn Level.from_slug(slug: Str) -> Level? {
  if Date.parse(slug) is some(date) { return :daily(date) }
  if slug.strip_prefix("wild-") is some(rest) { return :wild(try WildNumber.of(try rest.to_int())) }
  :lesson(try LessonNumber.of(try slug.to_int()))
}

pub fn Level.title(self) -> Text {
  match self {
    :lesson(number) => lessons[number - 1].title
    :daily(date) => "{date.day} {time.month_names[date.month - 1]} {date.year}"
    :wild(number) => "No. {number}"
  }
}

// The words that go above the title.
pub fn Level.series(self) -> Text {
  match self {
    :lesson(number) => "Flask {number} of {lesson_count}"
    :daily(_) => "Daily flask"
    :wild(_) => "Wild flask"
  }
}

pub fn Level.advice(self) -> Text {
  match self {
    :lesson(number) => lessons[number - 1].advice
    :daily(_) => "Everyone gets the same flask on this day."
    :wild(_) => "Mixed at random. Its link gives a friend the same one."
  }
}

// The first lesson's advice sends a new player to the rings, so they have to be showing.
pub fn Level.starts_with_hints(self) -> Bool { self == :lesson(1) }

pub fn Level.next_lesson(self) -> Level? {
  :lesson(number) = self else return none
  :lesson(try LessonNumber.of(number + 1))
}

pub fn Level.puzzle(self) -> Puzzle {
  claim designer.starts_in_time(result.solution)

  match self {
    :lesson(number) => designer.design(lessons[number - 1].recipe, lessons[number - 1].number)
    :daily(date) => surprise(wild_count + date.day_number())
    :wild(number) => surprise(number)
  }
}

// A puzzle of middling difficulty, with four or five different minerals.
fn surprise(number: Int) -> Puzzle {
  var rng = random.new(number)
  minerals = rng.sample(Mineral.all, rng.between(4, 5))
  designer.design(Recipe { minerals, flecks_per_seed: 4, slack: 10, speed: 26.0 }, number)
}
