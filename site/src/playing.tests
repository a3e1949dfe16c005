// Steps and questions that the page tests share.
import test_tabs { BrowserTab, css, open_tab }

// A low frame rate makes whole evenings quick to play, and doesn't change what happens in them.
pub fn open_game(address: Str = "/") -> BrowserTab {
  tab = open_tab(address)
  tab.set_frame_rate(10)
  tab
}

// Takes the lamps' names, as in "A1 C2".
pub fn tap_lamps(tab: BrowserTab, names: Str) {
  for name in names.split(' ') { tab.click("Lamp {name}") }
}

pub fn count_lit_lamps(tab: BrowserTab) -> Int { tab.count(css(".lamp[aria-pressed=true]")) }
