// The best score for each evening of the week, which is kept in the browser.
import json { Json }
import storage
import ./town/week { Day }

// The key is the day's name.
data Progress { best_scores: Map<Text, Int> = Map() }
Progress is Json

live saved = storage.slot("progress", Progress {})

pub fn best_score(day: Day) -> Int? { @saved.value.best_scores.get(day.name) }

pub fn record(day: Day, score: Int) {
  @saved.change(it => it.best_scores[day.name] = max(score, it.best_scores.get(day.name) else 0))
}

// The first evening on which there's still a supper to save.
pub fn day_to_play() -> Day {
  Day.all.first_where(day => (best_score(day) else 0) < day.children) else :sunday
}
