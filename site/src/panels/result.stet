// How the evening went. It takes the place of the suppers, and leaves the lit windows in view.
import icons { Icon }
import ../game
import ../town/week { home_town }

pub view Result() {
  live score = game.evening.score()
  live total = game.evening.children.size
  live is_perfect = @score == @total
  live next_day = if game.puzzle.town.number == home_town {
    game.puzzle.town.day.next()
  } else {
    none
  }

  fn go_on() {
    if @next_day is some(day) { game.visit(day, home_town) } else { game.visit_new_town() }
  }

  <section class="result" aria-label="Result">
    <div role="status">
      <h2>{headline(@score, @total, game.evening.is_everyone_home())}</h2>
      <p>"{@score} of {@total} suppers {if @score == 1 { "was" } else { "were" }} still warm."</p>
    </div>
    <div class="bowls">
      for bowl in 0..@total {
        <span class.warm={bowl < @score} style.animation-delay="{bowl * 120}ms">
          <Icon name={if bowl < @score { icons.soup } else { icons.snowflake }}/>
        </span>
      }
    </div>
    <div class="row">
      <button class.primary={not @is_perfect} autofocus={not @is_perfect} on.click={game.restart()}>
        "Try again"
      </button>
      <button class.primary={@is_perfect} autofocus={@is_perfect} on.click={go_on()}>
        if @next_day is some(day) { "On to {day.title()}" } else { "Another town" }
      </button>
    </div>
  </section>
}

fn headline(score: Size, total: Size, is_everyone_home: Bool) -> Str {
  if score == total { return "Every window is glowing" }
  if is_everyone_home {
    "Everyone is home at last"
  } else {
    "Night fell, and the parents went out to look"
  }
}
