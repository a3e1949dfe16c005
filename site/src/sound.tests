import test_tabs { open_tab, wait }
import ./playing { open_game, tap_lamps, win_monday }

data QuietSpeaker {}

QuietSpeaker is Speaker {
  fn pluck(self, _pitches: [F64], _seconds: F64, _gap: F64) {}
}

with test_tabs

test "each tap and each homecoming is heard, unless the game is muted"
    with Speaker = QuietSpeaker {} {
  tab = open_tab("/")
  tab.set_frame_rate(10)
  is_silenced = each(false, true)
  if is_silenced { tab.click("Mute") }

  // These blow the fuse and try a dead lamp. Seven more taps are heard before Monday is won.
  tap_lamps(tab, "A1 A2 A3 B3 A1")
  wait(6s)
  win_monday(tab)
  expect Speaker.pluck.calls.size == if is_silenced { 0 } else { 5 + 7 + 2 }
}

test "muting midway silences the lamplighter too, until it's undone"
    with Speaker = QuietSpeaker {} {
  tab = open_tab("/")
  tab.set_frame_rate(10)
  tap_lamps(tab, "A1")
  tab.press("m")
  tab.press("l")
  wait(20s)
  expect tab.is_visible("That's the lamplighter's way") and Speaker.pluck.calls.size == 1
  tab.click("Your turn")
  tab.click("Unmute")
  tap_lamps(tab, "A1")
  expect Speaker.pluck.calls.size == 2
}

test "marking is silent, and Resume makes each kind of sound just once"
    with Speaker = QuietSpeaker {} {
  // A lamp that's lit or put out is one note, and a fuse that blows is four.
  (marked, notes) = each(("A1 B1 C1 A2", [1, 1]), ("A1 C1 A2 A3", [1, 4]))
  tab = open_tab("/")
  tap_lamps(tab, "A1 B1")
  tab.click("Pause")
  tap_lamps(tab, marked)
  expect Speaker.pluck.calls.size == 2
  tab.click("Resume")
  expect Speaker.pluck.calls[2..].map(call => call.args.pitches.size) == notes
}

test "marks on a blown fuse give one low note, a cold supper two notes and a warm one four"
    with Speaker = QuietSpeaker {} {
  tab = open_tab("/")
  tab.set_frame_rate(10)
  tap_lamps(tab, "A1 B1 C1 A2")
  tab.click("Pause")
  tap_lamps(tab, "B2 C2")
  tab.click("Resume")
  expect Speaker.pluck.calls.size == 5 and Speaker.pluck.calls[4].args.pitches == [92.0]
  wait(24s)
  win_monday(tab)

  // Each tap is one note.
  notes = Speaker.pluck.calls[5..].map(call => call.args.pitches.size)
  expect notes.filter(count => count > 1) == [2, 4]
}

test "muting is remembered" {
  tab = open_tab("/")
  tab.click("Mute")
  tab.reload()
  expect tab.is_visible("Unmute")
  tab.press("m")
  expect tab.is_visible("Mute")
}

// This one has the real speaker, and so runs in Chromium.
test "an evening plays through with the sound on" {
  set_time_limit(120s)
  tab = open_game()
  tab.click("Unmute")
  tap_lamps(tab, "A1 A2 A3 B3 A1")
  wait(6s)
  win_monday(tab)
  expect tab.is_visible("2 of 2 suppers were still warm.")
}
