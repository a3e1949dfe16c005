// How the evening went. It takes the place of the suppers, and leaves the lit windows in view.
import icons { Icon }
import ../game
import ../rules/evening { Evening }
import ../town/link { Link }

pub view Result() {
  live score = game.evening.score()
  live total = game.evening.children.size
  live has_won = @score == @total and not game.is_watching
  live next = game.link.next()

  fn go_on() {
    if @next is some(link) { game.visit(link) } else { game.visit_new_town(game.link.season) }
  }

  // No button takes the focus, or a late Space that was meant for a lamp would press it.
  <section class="result" aria-label="Result" tabindex="-1" autofocus>
    <div role="status">
      <h2>{headline(game.evening, game.is_watching)}</h2>
      <p>"{@score} of {@total} suppers {if @score == 1 { "was" } else { "were" }} still warm."</p>
    </div>
    <div class="bowls">
      for bowl in 0..@total {
        <span class.warm={bowl < @score} style.animation-delay="{bowl * 120}ms">
          <Icon name={if bowl < @score { icons.soup } else { icons.snowflake }}/>
        </span>
      }
    </div>
    <div class="row">
      <button class.primary={not @has_won} on.click={game.restart()}>
        if game.is_watching { "Your turn" } else { "Try again" }
      </button>
      <button class.primary={@has_won} on.click={go_on()}>{onward_words(game.link, @next)}</button>
    </div>
  </section>
}

fn headline(evening: Evening, is_watching: Bool) -> Str {
  if is_watching { return "That's the lamplighter's way" }
  if evening.score() == evening.children.size { return "Every window is glowing" }
  if evening.is_everyone_home() {
    "Everyone is home at last"
  } else {
    "Night fell before everyone was in"
  }
}

fn onward_words(from: Link, to: Link?) -> Text {
  next = to else return "Another town"
  if next.season == from.season { "On to {next.day.title()}" } else { "On to {next.season.name}" }
}
