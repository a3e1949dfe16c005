// Steps and questions that the page tests share.
import test_tabs { BrowserTab, css, open_blank_tab, wait }

// A low frame rate makes whole evenings quick to play, and doesn't change what happens in them.
// The game is muted, since sound needs a real browser, which is slower.
pub fn open_game(address: Str = "/") -> BrowserTab {
  tab = open_blank_tab()
  tab.store(:local, "muted", "true")
  tab.visit(address)
  tab.set_frame_rate(10)
  tab
}

// Takes the lamps' names, as in "A1 C2".
pub fn tap_lamps(tab: BrowserTab, names: Str) {
  for name in names.split(' ') { tab.click("Lamp {name}") }
}

pub fn count_lit_lamps(tab: BrowserTab) -> Int { tab.count(css(".lamp[aria-pressed=true]")) }

// This opens the week's picker, and closes it again.
pub fn read_week(tab: BrowserTab, selector: Literal) -> List<Text> {
  tab.click(css(".today"))
  found = tab.texts(css(selector))
  tab.click("Close")
  found
}

// On Monday, this takes five seconds and leaves every lamp out.
pub fn lead_ada_home(tab: BrowserTab) {
  tap_lamps(tab, "B1")
  wait(3s)
  tap_lamps(tab, "B1 B2")
  wait(2s)
  tap_lamps(tab, "B2")
}

pub fn lead_ben_home(tab: BrowserTab) {
  tap_lamps(tab, "C2")
  wait(3s)
  tap_lamps(tab, "C2 B2")
  wait(2s)
}

// This takes five seconds too, and leaves every lamp out.
pub fn bring_ben_in(tab: BrowserTab) {
  lead_ben_home(tab)
  tap_lamps(tab, "B2")
}

pub fn win_monday(tab: BrowserTab) {
  lead_ada_home(tab)
  lead_ben_home(tab)
}
