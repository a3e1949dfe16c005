import icons { Icon }
import ../game

pub view TopBar() {
  live pause_label = if game.phase == :paused { "Resume" } else { "Pause" }

  <header>
    <h1>"Home by Lamplight"</h1>
    <p class="score">
      <Icon name={icons.soup}/>
      "{game.evening.score()} of {game.evening.children.size} warm"
    </p>
    <div class="tools">
      <button
        aria-label={@pause_label}
        data-tip={@pause_label}
        disabled={game.phase is :planning | :over}
        on.click={game.toggle_pause()}
      >
        <Icon name={if game.phase == :paused { icons.play } else { icons.pause }}/>
      </button>
      <button aria-label="Start over" data-tip="Start over" on.click={game.restart()}>
        <Icon name={icons.rotate_ccw}/>
      </button>
    </div>
  </header>
}
