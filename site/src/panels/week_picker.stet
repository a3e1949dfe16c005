// Chooses an evening of either week, or a neighborhood that nobody has seen before.
import browser
import icons { Icon }
import widgets/dialog
import widgets/tabs
import widgets/toasts
import ../game
import ../picture/frame { Frame }
import ../progress
import ../rules/seasons { Season }
import ../town/link { Link }
import ../town/town { generate }
import ../town/week { Day, home_town }

pub view WeekPicker(on.close) {
  live today = game.link.day

  // This is the season that's being looked at, which needn't be the one that's being played.
  var season = game.link.season

  <dialog.Dialog class="wide-dialog" aria-label="The week" on.close={on.close()}>
    <h2>"A week of evenings"</h2>
    <tabs.Tabs
      id="seasons"
      aria-label="Seasons"
      items={Season.all}
      selected={@season}
      on.select={@season = value}
    >
      view label(choice) { {choice.title} }
    </tabs.Tabs>
    <tabs.Panel id="seasons">
      <div class="days">
        for day in Day.all {
          <DayCard
            season={@season}
            day={day}
            on.choose={
              game.visit(Link.in_week(@season, day))
              on.close()
            }
          />
        }
        <button
          class="day plain"
          aria-label="Somewhere new"
          on.click={
            game.visit_new_town(@season)
            on.close()
          }
        >
          <span class="dice"><Icon name={icons.dices}/></span>
          <b>"Somewhere new"</b>
          <small>"As hard as {@today.title_in(@season)}"</small>
        </button>
      </div>
    </tabs.Panel>
    <div class="row">
      <button class="ghost" on.click={copy_link()}>
        <Icon name={icons.link}/>
        "Copy a link to this town"
      </button>
      <button class="end" on.click={on.close()}>"Close"</button>
    </div>
  </dialog.Dialog>
}

view DayCard(season: Season, day: Day, on.choose) {
  live frame = Frame { day }
  live best = progress.best_score(season, day)
  live is_current = game.link == Link.in_week(season, day)

  <button
    class="day plain"
    class.perfect={@best == some(Int(day.children))}
    aria-label={day.title()}
    aria-describedby="best-{day.name}"
    aria-current={@is_current}
    autofocus={@is_current}
    on.click={on.choose()}
  >
    <svg class="map" viewBox={@frame.view_box()} aria-hidden="true">
      <path d={@frame.path(generate(day, home_town).streets)}/>
    </svg>
    <b>{day.title()}</b>
    <small id="best-{day.name}">
      if @best is some(score) {
        "Best: {score} of {day.children}"
      } else {
        "{day.children} children"
      }
    </small>
  </button>
}

action copy_link() {
  skip if running

  address = "{window.origin}{window.location.pathname}{game.link.query()}"
  if await Clipboard.write(address) {
    toasts.show("Link copied.", kind: :success)
  } else {
    toasts.show("This browser wouldn't copy it. The link is {address}", kind: :error, duration: 0s)
  }
}
