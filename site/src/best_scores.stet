// The rules for the week's best scores. They're kept by the day's name.
import ./town/week { Day }

pub fn keep_best(edit scores: Map<Text, Int>, day: Day, score: Size) {
  // Any first score is kept, however poor, and then only a better one.
  claim match (old scores).get(day.name) {
    none => scores.get(day.name) == score
    some(best) => scores.get(day.name) == (if score > best { score } else { best })
  }

  // No best score is ever lost or lowered, and no other day's is touched.
  claim every name, best in old scores { scores.get(name) is some(now) and now >= best }
  claim every other: Day {
    other == day or scores.get(other.name) == (old scores).get(other.name)
  }

  scores[day.name] = max(score, scores.get(day.name) else 0)
}

spec fn is_perfect(scores: Map<Text, Int>, day: Day) -> Bool {
  scores.get(day.name) is some(best) and best >= day.children
}

// The first evening on which there's still a supper to save, or Sunday if there's none.
pub fn first_unfinished(scores: Map<Text, Int>) -> Day {
  claim every day: Day {
    if Int(day) < Int(result) { is_perfect(scores, day) }
  }

  claim result == :sunday or not is_perfect(scores, result)

  Day.all.first_where(day => (scores.get(day.name) else 0) < day.children) else :sunday
}
