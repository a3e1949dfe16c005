// The seven evenings of the week, each harder than the last.
import ../rules/seasons { Season }

// Each season's week is played in the towns that have this number, and only they have best scores.
pub const home_town = 1

// `columns` and `rows` count street corners. `patience` is how long a supper stays warm, as a
// percentage of the time that the lamplighter needs to bring its child home.
pub table Day | columns: Size | rows: Size | children: Size | grand_lamps: Size | patience: Size {
  monday      | 3             | 3          | 2              | 0                 | 350
  tuesday     | 4             | 3          | 3              | 0                 | 240
  wednesday   | 5             | 3          | 4              | 0                 | 190
  thursday    | 5             | 4          | 5              | 0                 | 160
  friday      | 6             | 4          | 6              | 4                 | 140
  saturday    | 7             | 4          | 7              | 4                 | 125
  sunday      | 7             | 4          | 8              | 5                 | 110
}

// No day allows less than the whole of the lamplighter's time.
claim every day: Day { day.patience >= 100 }

// How long a winter supper stays warm, as a percentage of what it loses in the lamplighter's round.
// From Thursday on it's the least that's fair, which leaves him a fifth.
pub table winter_patience(day: Day) -> Size {
  :monday    => 350
  :tuesday   => 240
  :wednesday => 170
  else       => 125
}

// The number that's printed on each circuit's fuse.
pub fn Day.fuse_limits(self) -> List<Size> {
  match self {
    :monday => [3]
    :tuesday => [2, 2]
    :wednesday => [1, 2]
    :thursday => [1, 2, 1]
    :friday => [2, 1, 2]
    :saturday => [1, 2, 1, 1]
    :sunday => [1, 1, 1]
  }
}

pub fn Day.has_mixed_gaits(self) -> Bool { Int(self) >= Int(Day.thursday) }

pub fn Day.title(self) -> Text { @name[..1].upper_ascii() + @name[1..] }

pub fn Day.title_in(self, season: Season) -> Text {
  if season == :winter { "Winter {@title()}" } else { @title() }
}

pub fn Day.next(self) -> Day? {
  claim if result is some(day) { Int(day) == Int(self) + 1 } else { self == :sunday }

  // Each evening is harder than the last.
  claim if result is some(day) { day.children > @children and day.patience < @patience }
  claim if result is some(day) { winter_patience(day) <= winter_patience(self) }

  Day.all.get(Int(self) + 1)
}
