// The best score for each evening of both weeks, which is kept in the browser.
import json { Json }
import storage
import ./best_scores { first_unfinished, keep_best, key_of }
import ./rules/seasons { Season }
import ./town/week { Day }

// The keys are from `key_of`.
data Progress { best_scores: Map<Text, Int> = Map() }
Progress is Json

live saved = storage.slot("progress", Progress {})

pub fn best_score(season: Season, day: Day) -> Int? {
  @saved.value.best_scores.get(key_of(season, day))
}

pub fn record(season: Season, day: Day, score: Size) {
  @saved.change(it => keep_best(edit it.best_scores, season, day, score))
}

pub fn evening_to_play() -> (Season, Day) { first_unfinished(@saved.value.best_scores) }
