// The rules for the two weeks' best scores.
import ./rules/seasons { Season }
import ./town/week { Day }

// What an evening's score is kept under. Both seasons share one map, so that a tab which still runs
// the game from before winter keeps winter's scores when it saves.
pub fn key_of(season: Season, day: Day) -> Text {
  // The scores that were saved before there was a winter are autumn's.
  claim if season == :autumn { result == day.name }

  if season == :winter { "winter-{day.name}" } else { day.name }
}

pub fn keep_best(edit scores: Map<Text, Int>, season: Season, day: Day, score: Size) {
  // Any first score is kept, however poor, and then only a better one.
  claim match (old scores).get(key_of(season, day)) {
    none => scores.get(key_of(season, day)) == score
    some(best) => scores.get(key_of(season, day)) == (if score > best { score } else { best })
  }

  // No best score is ever lost or lowered, and no other evening's is touched, in either season.
  claim every name, best in old scores { scores.get(name) is some(now) and now >= best }
  claim every other_season: Season {
    every other_day: Day {
      (other_season == season and other_day == day)
        or scores.get(key_of(other_season, other_day))
          == (old scores).get(key_of(other_season, other_day))
    }
  }

  key = key_of(season, day)
  scores[key] = max(score, scores.get(key) else 0)
}

spec fn is_perfect(scores: Map<Text, Int>, season: Season, day: Day) -> Bool {
  scores.get(key_of(season, day)) is some(best) and best >= day.children
}

// The first of the fourteen evenings on which there's still a supper to save, or else the last.
pub fn first_unfinished(scores: Map<Text, Int>) -> (Season, Day) {
  claim every season: Season {
    every day: Day {
      is_earlier = 7 * Int(season) + Int(day) < 7 * Int(result.0) + Int(result.1)
      if is_earlier { is_perfect(scores, season, day) }
    }
  }

  claim result == (Season.winter, Day.sunday) or not is_perfect(scores, result.0, result.1)

  if first_unfinished_in(scores, :autumn) is some(day) { return (:autumn, day) }
  (:winter, first_unfinished_in(scores, :winter) else :sunday)
}

fn first_unfinished_in(scores: Map<Text, Int>, season: Season) -> Day? {
  Day.all.first_where(day => (scores.get(key_of(season, day)) else 0) < day.children)
}
