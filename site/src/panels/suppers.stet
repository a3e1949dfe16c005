// Every family's supper, from the one that starts with the least time to the one with the most.
import icons { Icon }
import ../game
import ../rules/children { Child }
import ../rules/ticks { seconds_in }
import ../town/families { Family }

pub view Suppers() {
  live full_ticks = game.puzzle.supper_ticks
  live families = Family.all[..@full_ticks.size].sorted_by(family => @full_ticks[Int(family)])

  <ol class="suppers {game.evening.season.name}" aria-label="Suppers">
    for family in @families {
      index = Int(family)
      child = game.evening.children[index]
      <Supper
        family={family}
        child={child}
        is_cooling_fast={game.evening.is_cooling_fast(child)}
        full_ticks={@full_ticks[index]}
      />
    }
  </ol>
}

view Supper(family: Family, child: Child, is_cooling_fast: Bool, full_ticks: Size) {
  <li
    class={family.name}
    class.warm={child.had_warm_supper()}
    class.cold={child.supper_ticks == 0}
    class.cooling-fast={is_cooling_fast}
    class.urgent={child.is_running_late()}
  >
    <Icon name={if child.supper_ticks == 0 { icons.snowflake } else { icons.soup }}/>
    <b>{family.child}</b>
    " "
    <span>{describe(child)}</span>
    if is_cooling_fast {
      " "
      <strong>"×3"</strong>
    }
    <div class="heat" style.width="{100 * child.supper_ticks / full_ticks}%"></div>
  </li>
}

fn describe(child: Child) -> Text {
  if child.had_warm_supper() { return "warm" }
  if child.supper_ticks == 0 { "cold" } else { "{seconds_in(child.supper_ticks)}s" }
}
