// The seven evenings of the week, each harder than the last.
import ../rules/seasons { Season }

// Each season's week is played in the towns that have this number, and only they have best scores.
pub const home_town = 1

// `columns` and `rows` count street corners.
pub table Day | columns: Size | rows: Size | children: Size | grand_lamps: Size {
  monday      | 3             | 3          | 2              | 0
  tuesday     | 4             | 3          | 3              | 0
  wednesday   | 5             | 3          | 4              | 0
  thursday    | 5             | 4          | 5              | 0
  friday      | 6             | 4          | 6              | 4
  saturday    | 7             | 4          | 7              | 4
  sunday      | 7             | 4          | 8              | 5
}

// How long a supper stays warm, as a percentage of what it loses in the lamplighter's round. From
// Winter Thursday on it's the least that's fair, which leaves him a fifth.
pub table patience(season: Season, day: Day) -> Size {
  :autumn | :monday    => 350
  :autumn | :tuesday   => 240
  :autumn | :wednesday => 190
  :autumn | :thursday  => 160
  :autumn | :friday    => 140
  :autumn | :saturday  => 125
  :autumn | :sunday    => 110
  :winter | :monday    => 350
  :winter | :tuesday   => 240
  :winter | :wednesday => 170
  :winter | _          => 125
}

// No evening allows less than the whole of what he loses.
claim every season: Season {
  every day: Day { patience(season, day) >= 100 }
}

// The number that's printed on each circuit's fuse.
pub fn Day.fuse_limits(self) -> List<Size> {
  match self {
    :monday => [3]
    :tuesday => [2, 2]
    :wednesday => [1, 2]
    :thursday => [1, 2, 1]
    :friday => [2, 1, 2]
    :saturday => [1, 2, 1, 1]
    :sunday => [1, 1, 1]
  }
}

pub fn Day.has_mixed_gaits(self) -> Bool { Int(self) >= Int(Day.thursday) }

pub fn Day.title(self) -> Text { @name[..1].upper_ascii() + @name[1..] }

pub fn Day.title_in(self, season: Season) -> Text {
  if season == :winter { "Winter {@title()}" } else { @title() }
}

pub fn Day.next(self) -> Day? {
  claim if result is some(day) { Int(day) == Int(self) + 1 } else { self == :sunday }

  // Each evening is harder than the last.
  claim if result is some(day) { day.children > @children }
  claim if result is some(day) { patience(:autumn, day) < patience(:autumn, self) }
  claim if result is some(day) { patience(:winter, day) <= patience(:winter, self) }

  Day.all.get(Int(self) + 1)
}
