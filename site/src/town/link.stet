// A link names an evening, as in "?day=friday&town=42&season=winter".
import ../rules/seasons { Season }
import ./puzzle { Puzzle }
import ./week { Day, home_town }

pub data Link { season: Season, day: Day, number: Int }

// `query` gives each part of an address. This is none only if the address has no day, number or
// season. Otherwise what's missing has a fixed default, so that it opens one town for everybody.
pub fn Link.read(query: fn(Str) -> Text?) -> Link? {
  day = Day.from_name(query("day") else "")
  number = (query("town") else "").to_int()
  season_name = query("season") else ""
  if day is none and number is none and season_name.is_empty() { return none }

  Link {
    season: Season.from_name(season_name) else :autumn,
    day: day else :monday,
    number: number else home_town,
  }
}

// What follows the page's path.
pub fn Link.query(self) -> Href {
  match @season {
    :autumn => "?day={@day.name}&town={@number}"
    :winter => "?day={@day.name}&town={@number}&season=winter"
  }
}

pub fn Link.puzzle(self) -> Puzzle { Puzzle(@season, @day, @number) }

// The week's own town for this evening.
pub fn Link.in_week(season: Season, day: Day) -> Link { Link { season, day, number: home_town } }

pub fn Link.is_in_week(self) -> Bool { @number == home_town }

// The next of the weeks' fourteen evenings. It's none after the last, and for any other town.
pub fn Link.next(self) -> Link? {
  if not @is_in_week() { return none }
  if @day.next() is some(day) { return Link.in_week(@season, day) }
  if @season == :autumn { Link.in_week(:winter, :monday) } else { none }
}
