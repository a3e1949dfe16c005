// The best score for each evening of the week, which is kept in the browser.
import json { Json }
import storage
import ./best_scores { first_unfinished, keep_best }
import ./town/week { Day }

// The key is the day's name.
data Progress { best_scores: Map<Text, Int> = Map() }
Progress is Json

live saved = storage.slot("progress", Progress {})

pub fn best_score(day: Day) -> Int? { @saved.value.best_scores.get(day.name) }

pub fn record(day: Day, score: Size) {
  @saved.change(it => keep_best(edit it.best_scores, day, score))
}

pub fn day_to_play() -> Day { first_unfinished(@saved.value.best_scores) }
