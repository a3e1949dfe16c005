import test_tabs { BrowserTab, css, wait }
import ./playing { bring_ben_in, lead_ada_home, open_game, win_monday }

with test_tabs

// This opens the week's picker, and closes it again.
fn read_week(tab: BrowserTab, selector: Literal) -> List<Text> {
  tab.click(css(".today"))
  found = tab.texts(css(selector))
  tab.click("Close")
  found
}

fn come_back_with(scores: Str) -> BrowserTab {
  tab = open_game()
  tab.store(:local, "progress", "\{\"best_scores\":{scores}}")
  tab.visit("/")
  tab
}

test "one warm supper of two is saved, but a later visit stays on Monday until it's bettered" {
  set_time_limit(120s)
  tab = open_game()
  lead_ada_home(tab)
  wait(50s)
  expect tab.is_visible("1 of 2 suppers was still warm.")
  expect tab.texts(css(".result .primary")) == ["Try again"]
  tab.visit("/")
  expect tab.texts(css(".today")) == ["Monday"]
  expect read_week(tab, ".day small")[..2] == ["Best: 1 of 2", "3 children"]
  expect read_week(tab, ".day.perfect b").is_empty()

  win_monday(tab)
  expect tab.texts(css(".result .primary")) == ["On to Tuesday"]
  expect read_week(tab, ".day small")[..2] == ["Best: 2 of 2", "3 children"]
  expect read_week(tab, ".day.perfect b") == ["Monday"]
}

test "even a score of nothing is saved, under the day that was played" {
  set_time_limit(120s)
  tab = open_game("/?day=tuesday")
  for _ in 0..2 { tab.click("Lamp A1") }
  wait(63s)
  expect read_week(tab, ".day small")[..3] == ["2 children", "Best: 0 of 3", "4 children"]
}

test "an evening that's given up midway saves no score" {
  tab = open_game()
  lead_ada_home(tab)
  expect tab.texts(css(".score")) == ["1 of 2 warm"]
  tab.click("Start over")
  expect read_week(tab, ".day small")[0] == "2 children"
}

test "a score is kept by starting over when no supper is left to save" {
  tab = open_game()
  bring_ben_in(tab)
  wait(19s)
  expect tab.texts(css(".suppers li")) == ["Ada cold", "Ben warm"]
  tab.click("Start over")
  expect read_week(tab, ".day small")[0] == "Best: 1 of 2"
}

test "a visit opens on the first day that isn't perfect, or on Sunday if they all are" {
  (scores, day) = each(
    (`{"monday":2,"tuesday":2,"wednesday":4}`, "Tuesday"),
    (`{"sunday":8}`, "Monday"),
    (
      `{"monday":2,"tuesday":3,"wednesday":4,"thursday":5,"friday":6,"saturday":7,"sunday":8}`,
      "Sunday",
    ),
  )

  tab = come_back_with(scores)
  expect tab.texts(css(".today")) == [day]
  tab.visit("/?day=wednesday")
  expect tab.texts(css(".today")) == ["Wednesday"]
}

test "a link with a town but no day opens the same town after Monday is won" {
  tab = come_back_with(`{"monday":2}`)
  tab.visit("/?town=42")
  expect tab.texts(css(".today")) == ["Monday no. 42"]
}

test "any link that names a day or a town opens it whatever has been won" {
  set_time_limit(120s)
  query = each("town=1", "day=&town=-7", "day=Friday&town=70001", "day=friday", "day=monday&town=x")
  newcomer = open_game("/?{query}")
  first_seen = newcomer.screen()

  days_won = Day.all[..each(1, 4, 7)]
  tab = come_back_with("\{{days_won.map(day => "\"{day.name}\":{day.children}").join(",")}}")
  tab.visit("/?{query}")
  expect tab.screen() == first_seen
}

test "the game can be won when its saved scores can't be read, and it then saves new ones" {
  tab = come_back_with(`"nonsense"`)
  win_monday(tab)
  tab.visit("/")
  expect tab.texts(css(".today")) == ["Tuesday"]
}

test "an evening ends even if there's no room to save its score" {
  tab = open_game()
  tab.set_storage_full(true)
  win_monday(tab)
  expect tab.is_visible("2 of 2 suppers were still warm.")
}
