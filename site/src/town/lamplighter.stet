// The lamplighter plays a town by the same rules as the player, and at a person's speed.
import ../rules/evening { Evening }
import ../rules/seasons { Season }
import ./agenda { Agenda }
import ./autumn_strategy
import ./routes { Move }
import ./town { Town }
import ./winter_strategy

// In winter he hurries, and tries more than one plan, since the quickest may not be the warmest.
table ticks_between_taps(season: Season) -> Size {
  :autumn => 30
  :winter => 27
}

table plans_to_try(season: Season) -> Size {
  :autumn => 1
  :winter => 6
}

pub data Tap { clock: Size, lamp: Size }

// Plays the evening that begins with `dusk`. Returns how it ended, and his taps.
pub fn warmest_round(town: Town, dusk: Evening) -> (Evening, List<Tap>) {
  plans = routes.plans(town, dusk.children)
  rounds = plans[..min(plans.size, plans_to_try(dusk.season))].map(moves => walk_round(dusk, moves))
  rounds.max_by(((evening, _)) => evening.children.sum(child => child.supper_ticks))
    else panic("no plan was tried")
}

// Plays the moves, several at a time where they don't get in each other's way.
fn walk_round(take dusk: Evening, take moves: List<Move>) -> (Evening, List<Tap>) {
  var evening = dusk, agenda = Agenda { waiting: moves }, taps = List<Tap>()
  while not evening.is_over() {
    choice = match evening.season {
      :autumn => autumn_strategy.choose_lamp(evening, edit agenda)
      :winter => winter_strategy.choose_lamp(evening, edit agenda)
    }

    if choice is some(lamp) {
      _ = evening.tap(lamp)
      taps.push(Tap { clock: evening.clock, lamp })
    }

    for _ in 0..ticks_between_taps(evening.season) { evening.tick() }
  }

  (evening, taps)
}
