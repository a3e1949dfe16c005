// How long a supper stays warm, given how many ticks of heat it lost in the lamplighter's round.
import ../rules/seasons { Season }
import ../rules/ticks { seconds_in, ticks_per_second }
import ./week { Day, patience }

const spare_seconds = 8
const shortest_winter_seconds = 20

pub fn time_allowed(season: Season, day: Day, ticks_lost: Size) -> Size {
  match season {
    :autumn => autumn_time_allowed(day, ticks_lost)
    :winter => winter_time_allowed(day, ticks_lost)
  }
}

// In autumn, a supper loses just the time that he takes to bring its child home.
fn autumn_time_allowed(day: Day, ticks_taken: Size) -> Size {
  // It's the day's share of his time and eight seconds more, rounded up to a whole second.
  spec spare_ticks = result - ticks_taken * patience(:autumn, day) / 100
  claim 8 * ticks_per_second <= spare_ticks < 9 * ticks_per_second
  claim result % ticks_per_second == 0

  // So no supper goes cold before he has brought its child home.
  claim result > ticks_taken

  (seconds_in(ticks_taken * patience(:autumn, day) / 100) + spare_seconds) * ticks_per_second
}

fn winter_time_allowed(day: Day, ticks_lost: Size) -> Size {
  // He has eight seconds left, and a fifth of the supper's time. None starts under twenty seconds.
  claim result - ticks_lost >= 8 * ticks_per_second and 5 * (result - ticks_lost) >= result
  claim result >= 20 * ticks_per_second and result % ticks_per_second == 0

  // From Thursday on, a second less would break one of those rules.
  spec less = result - ticks_per_second
  claim if Int(day) >= Int(Day.thursday) {
    less - ticks_lost < 8 * ticks_per_second
      or 5 * (less - ticks_lost) < less
      or less < 20 * ticks_per_second
  }

  share = seconds_in((ticks_lost * patience(:winter, day)).ceil_div(100))
  max(max(share, seconds_in(ticks_lost) + spare_seconds), shortest_winter_seconds)
    * ticks_per_second
}
