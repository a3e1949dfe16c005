// The title, the day, the score and the toolbar.
import icons { Icon }
import ../commands { Command }
import ../game
import ../sound
import ../touch

pub view TopBar() {
  live pause_label = if game.phase == :paused { "Resume" } else { "Pause" }

  <header>
    <h1>"Home by Lamplight"</h1>
    <button
      class="today"
      data-tip="Choose an evening"
      aria-haspopup="dialog"
      on.click={commands.run(:choose_day)}
    >
      {game.link.day.title_in(game.link.season)}
      if not game.link.is_in_week() { <small>" no. {game.link.number}"</small> }
      <Icon name={icons.chevron_down}/>
    </button>
    <p class="score">
      <Icon name={icons.soup}/>
      "{game.evening.score()} of {game.evening.children.size} warm"
    </p>
    <div class="tools">
      <Tool
        label={@pause_label}
        command={:pause}
        disabled={game.phase is :planning | :over}
        on.touchstart={touch.land(event.handle, some(:pause))}
      >
        <Icon name={if game.phase == :paused { icons.play } else { icons.pause }}/>
      </Tool>
      <Tool label="Start over" command={:restart}><Icon name={icons.rotate_ccw}/></Tool>
      <Tool label="Watch the lamplighter" command={:watch}><Icon name={icons.eye}/></Tool>
      <Tool label={if sound.is_muted { "Unmute" } else { "Mute" }} command={:mute}>
        <Icon name={if sound.is_muted { icons.volume_x } else { icons.volume_2 }}/>
      </Tool>
      <Tool label="How to play" command={:help}><Icon name={icons.circle_question_mark}/></Tool>
    </div>
  </header>
}

view Tool(label: Str, command: Command, children: view(), ...button) {
  <button aria-label={label} data-tip={label} on.click={commands.run(command)} ...>
    children()
  </button>
}
