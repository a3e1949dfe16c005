// Every family's supper, in the order in which they go cold.
import icons { Icon }
import ../game
import ../rules/children { Child }
import ../rules/ticks { seconds_in }
import ../town/families { Family }

pub view Suppers() {
  live at_dusk = game.puzzle.town.children
  live families =
    Family.all[..@at_dusk.size].sorted_by(family => @at_dusk[Int(family)].supper_ticks)

  <ol class="suppers" aria-label="Suppers">
    for family in @families {
      index = Int(family)
      <Supper
        family={family}
        child={game.evening.children[index]}
        full_ticks={@at_dusk[index].supper_ticks}
      />
    }
  </ol>
}

view Supper(family: Family, child: Child, full_ticks: Size) {
  <li
    class={family.name}
    class.warm={child.had_warm_supper()}
    class.cold={child.supper_ticks == 0}
    class.urgent={child.is_running_late()}
  >
    <Icon name={if child.supper_ticks == 0 { icons.snowflake } else { icons.soup }}/>
    <b>{family.child}</b>
    " "
    <span>{describe(child)}</span>
    <div class="heat" style.width="{100 * child.supper_ticks / full_ticks}%"></div>
  </li>
}

fn describe(child: Child) -> Text {
  if child.had_warm_supper() { return "warm" }
  if child.supper_ticks == 0 { "cold" } else { "{seconds_in(child.supper_ticks)}s" }
}
