// How the evening went. It takes the place of the suppers, and leaves the lit windows in view.
import icons { Icon }
import ../game
import ../rules/evening { Evening }
import ../town/week { home_town }

pub view Result() {
  live score = game.evening.score()
  live total = game.evening.children.size
  live has_won = @score == @total and not game.is_watching
  live town = game.puzzle.town
  live next_day = if @town.number == home_town { @town.day.next() } else { none }
  live ends_autumn =
    @town.number == home_town and @town.day == :sunday and game.puzzle.season == :autumn

  fn go_on() {
    if @next_day is some(day) {
      game.visit(game.puzzle.season, day, home_town)
    } else if @ends_autumn {
      game.visit(:winter, :monday, home_town)
    } else {
      game.visit_new_town(game.puzzle.season)
    }
  }

  // No button takes the focus, or a late Space that was meant for a lamp would press it.
  <section class="result" aria-label="Result" tabindex="-1" autofocus>
    <div role="status">
      <h2>{headline(game.evening, game.is_watching)}</h2>
      <p>"{@score} of {@total} suppers {if @score == 1 { "was" } else { "were" }} still warm."</p>
    </div>
    <div class="bowls">
      for bowl in 0..@total {
        <span class.warm={bowl < @score} style.animation-delay="{bowl * 120}ms">
          <Icon name={if bowl < @score { icons.soup } else { icons.snowflake }}/>
        </span>
      }
    </div>
    <div class="row">
      <button class.primary={not @has_won} on.click={game.restart()}>
        if game.is_watching { "Your turn" } else { "Try again" }
      </button>
      <button class.primary={@has_won} on.click={go_on()}>
        if @next_day is some(day) {
          "On to {day.title()}"
        } else if @ends_autumn {
          "On to winter"
        } else {
          "Another town"
        }
      </button>
    </div>
  </section>
}

fn headline(evening: Evening, is_watching: Bool) -> Str {
  if is_watching { return "That's the lamplighter's way" }
  if evening.score() == evening.children.size { return "Every window is glowing" }
  if evening.is_everyone_home() {
    "Everyone is home at last"
  } else {
    "Night fell before everyone was in"
  }
}
