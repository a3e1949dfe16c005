// What the toolbar's buttons and the keyboard's shortcuts do.
import widgets/shortcuts
import ./game
import ./sound

pub type Command = pause | restart | watch | choose_day | mute | help

pub const all: List<shortcuts.Command<Command>> = [
  shortcuts.Command { id: Command.pause, label: "Pause or resume", keys: "p" },
  shortcuts.Command { id: Command.restart, label: "Start over", keys: "r" },
  shortcuts.Command { id: Command.watch, label: "Watch the lamplighter", keys: "l" },
  shortcuts.Command { id: Command.choose_day, label: "Choose an evening", keys: "e" },
  shortcuts.Command { id: Command.mute, label: "Mute or unmute", keys: "m" },
  shortcuts.Command { id: Command.help, label: "How to play", keys: "?" },
]

pub type Popup = week | help

pub var popup: Popup? = none

pub fn run(command: Command) {
  match command {
    :pause => game.toggle_pause()
    :restart => game.restart()
    :watch => game.watch_lamplighter()
    :choose_day => open(:week)
    :mute => sound.toggle_mute()
    :help => open(:help)
  }
}

fn open(chosen: Popup) {
  game.pause()
  @popup = chosen
}

pub fn close_popup() { @popup = none }
