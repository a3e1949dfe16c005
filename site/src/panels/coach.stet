// A line that introduces each evening, and then explains whatever has gone wrong.
import ../game
import ../picture/circuits { Badge }
import ../rules/evening { Evening }
import ../rules/seasons { Season }
import ../town/families { Family }
import ../town/week { Day }

pub view Coach() {
  <p class="coach" role="status">
    match game.phase {
      :planning => "{briefing(game.puzzle.season, game.puzzle.town.day)}"
      :paused
        if game.is_watching => "Paused, and the suppers will keep. Tap a lamp or Resume to carry on."
      :paused if game.marks.is_empty() => "Paused. Tap lamps to mark them, then Resume."
      :paused => "{outlook(game.evening, game.marks)}"
      :playing
        if game.is_watching => "This is how the old lamplighter does it. Start over to take your turn."
      else => "{commentary(game.evening)}"
    }
  </p>
}

table briefing(season: Season, day: Day) -> Str {
  :autumn | :monday    => "Supper's ready! Children walk to the brightest lamp along their street. Tap lamps to lead each one past their own door."
  :autumn | :tuesday   => "A fuse blows if more of its lamps are lit than its number allows. The clock waits for your first tap."
  :autumn | :wednesday => "A lamp beckons everyone in sight, so gather a group and drop them off door by door. Mind the fuse marked 1."
  :autumn | :thursday  => "Scooters are quick and toddlers are slow. Light a side street to peel off whoever reaches the corner first."
  :autumn | :friday    => "A grand lamp has three lanterns. Once it's warm, it pulls children away from any plain one."
  :autumn | :saturday  => "Seven suppers won't wait in line. Keep a lamp going at each end of town."
  :autumn | :sunday    => "Eight children are out, and the whole town has power for three lamps. Plan before you tap."
  :winter | :monday    => "While a child can see no glowing lamp, their parent holds the door open, and supper cools three times as fast."
  :winter | :tuesday   => "A child who has to wait can wait in the light. Leave a lamp burning over them, if the fuse allows."
  :winter | :wednesday => "A lamp is dark for its first half second. Light the next one before you put out the last."
  :winter | :thursday  => "One lamp at a time won't do tonight. Keep a light on the toddler while the scooter races home."
  :winter | :friday    => "Even a tie is better than the dark. Two equal lamps hold children still, and their doors stay shut."
  :winter | :saturday  => "Seven children, and power for five lamps. Gather them, so that one lamp does for several."
  :winter | :sunday    => "It's the longest night, with three lamps for eight children. Choose who can afford the dark."
}

fn outlook(evening: Evening, marks: Set<Size>) -> Text {
  match evening.forecast(marks) {
    :will_blow(circuit) => {
      lamps = evening.grid.fuses[circuit].limit.with_noun("lamp", "lamps")
      "The {Badge.all[circuit].name} fuse will blow when you resume. It allows only {lamps} at a time."
    }
    :being_mended(circuit) =>
      "The {Badge.all[circuit].name} fuse is being mended, so its lamps will stay out."
    :will_switch(count) => "{count.with_noun("lamp", "lamps")} will switch when you resume."
  }
}

fn commentary(evening: Evening) -> Text {
  if evening.grid.fuses.find_where(fuse => fuse.is_blown()) is some(circuit) {
    lamps = evening.grid.fuses[circuit].limit.with_noun("lamp", "lamps")
    return "Pop! The {Badge.all[circuit].name} fuse allows only {lamps} at a time. It's being mended."
  }

  if evening.children.find_where(child => evening.activity_of(child) == :torn) is some(index) {
    return "{Family.all[index].child} can't choose between equally bright lamps. Put one out."
  }

  if evening.children.find_where(child => evening.is_nearly_home(child)) is some(index) {
    return "{Family.all[index].child} is nearly home. Light a lamp beyond the door."
  }

  if evening.children.find_where(child => child.is_running_late()) is some(index) {
    return "{Family.all[index].child}'s supper is nearly cold!"
  }

  if evening.children.find_where(child => evening.is_cooling_fast(child)) is some(index) {
    return "{Family.all[index].child} is in the dark, and supper is cooling fast."
  }

  if evening.is_settled() {
    return "No suppers are left to save. Bring the others in, or start over."
  }

  "{evening.children.count(child => not child.is_home()).with_noun("child is", "children are")} still out."
}
