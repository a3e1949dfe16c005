// Steps and questions that the page tests share.
//
// Monday's town has one fuse, marked 3, and these streets:
//
//     A1 - B1 - C1
//     |    |
//     A2 - B2 - C2
//     |         |
//     A3   B3 - C3
//
// Ada starts at A1, and lives between B1 and B2. Ben starts at C3, and lives between B2 and C2.
import test_tabs { BrowserTab, css, open_blank_tab, wait }

// A low frame rate makes whole evenings quick to play, and doesn't change what happens in them.
// The game is muted, since sound needs a real browser, which is slower.
fn load_game(tab: BrowserTab, address: Str) -> BrowserTab {
  tab.store(:local, "muted", "true")
  tab.visit(address)
  tab.set_frame_rate(10)
  tab
}

pub fn open_game(address: Str = "/") -> BrowserTab { load_game(open_blank_tab(), address) }

pub fn open_phone(address: Str) -> BrowserTab {
  tab = open_blank_tab()
  tab.add_touch_screen()
  tab.resize(390, 844)
  load_game(tab, address)
}

// `scores` is the JSON of the best scores that an earlier visit saved.
pub fn come_back_with(scores: Str) -> BrowserTab {
  tab = open_game()
  tab.store(:local, "progress", "\{\"best_scores\":{scores}}")
  tab.visit("/")
  tab
}

pub fn coach_says(tab: BrowserTab) -> Text { tab.texts(css(".coach"))[0] }

pub fn read_suppers(tab: BrowserTab) -> List<Text> { tab.texts(css(".suppers li")) }

// This opens the week's picker, and closes it again.
pub fn read_week(tab: BrowserTab, selector: Literal) -> List<Text> {
  tab.click(css(".today"))
  found = tab.texts(css(selector))
  tab.click("Close")
  found
}

pub fn count_lit_lamps(tab: BrowserTab) -> Int { tab.count(css(".lamp[aria-pressed=true]")) }

pub fn only_lit_lamp(tab: BrowserTab) -> Text { tab.name_of(css(".lamp[aria-pressed=true]")) }

pub fn is_lit(tab: BrowserTab, name: Str) -> Bool {
  tab.attribute("Lamp {name}", "aria-pressed") == "true"
}

pub fn marks_on(tab: BrowserTab, name: Str) -> List<Text> {
  tab.texts(css("[aria-label='Lamp {name}'] .switch-mark"))
}

// Takes the lamps' names, as in "A1 C2".
pub fn tap_lamps(tab: BrowserTab, names: Str) {
  for name in names.split(' ') { tab.click("Lamp {name}") }
}

// Lights one of Monday's lamps for three seconds and then B2 for `time`, and leaves both out.
fn lead_toward_b2(tab: BrowserTab, first: Str, time: Duration) {
  tap_lamps(tab, first)
  wait(3s)
  tap_lamps(tab, "{first} B2")
  wait(time)
  tap_lamps(tab, "B2")
}

// Each of these two takes five seconds.
pub fn lead_ada_home(tab: BrowserTab) { lead_toward_b2(tab, "B1", 2s) }
pub fn lead_ben_home(tab: BrowserTab) { lead_toward_b2(tab, "C2", 2s) }

pub fn win_monday(tab: BrowserTab) {
  lead_ada_home(tab)
  lead_ben_home(tab)
}

// Ben sets off west for B2, twenty paces from his door, and the lamp is put out after this long.
pub fn stop_ben_short(time: Duration) -> BrowserTab {
  tab = open_game()
  tab.set_frame_rate(50)
  lead_toward_b2(tab, "C2", time)
  tab
}

// Lights these lamps, and pauses after three seconds. There's a frame for each tick.
pub fn pause_after_lighting(lamps: Str, address: Str = "/") -> BrowserTab {
  tab = open_game(address)
  tab.set_frame_rate(50)
  tap_lamps(tab, lamps)
  wait(3020ms)
  tab.click("Pause")
  tab
}
