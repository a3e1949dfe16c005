import icons { Icon }
import ../game
import ../town/week { home_town }

pub view TopBar(on.open_week) {
  live town = game.puzzle.town
  live pause_label = if game.phase == :paused { "Resume" } else { "Pause" }

  <header>
    <h1>"Home by Lamplight"</h1>
    <button
      class="today"
      data-tip="Choose an evening"
      aria-haspopup="dialog"
      on.click={on.open_week()}
    >
      {@town.day.title()}
      if @town.number != home_town { <small>" no. {@town.number}"</small> }
      <Icon name={icons.chevron_down}/>
    </button>
    <p class="score">
      <Icon name={icons.soup}/>
      "{game.evening.score()} of {game.evening.children.size} warm"
    </p>
    <div class="tools">
      <button
        aria-label={@pause_label}
        data-tip={@pause_label}
        disabled={game.phase is :planning | :over}
        on.click={game.toggle_pause()}
      >
        <Icon name={if game.phase == :paused { icons.play } else { icons.pause }}/>
      </button>
      <button aria-label="Start over" data-tip="Start over" on.click={game.restart()}>
        <Icon name={icons.rotate_ccw}/>
      </button>
      <button
        aria-label="Watch the lamplighter"
        data-tip="Watch the lamplighter"
        on.click={game.watch_lamplighter()}
      >
        <Icon name={icons.eye}/>
      </button>
    </div>
  </header>
}
