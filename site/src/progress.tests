import random
import test_tabs { BrowserTab, becomes_true, css, role, wait }
import ./playing {
  come_back_with, lead_ada_home, lead_ben_home, open_game, read_suppers, read_week, tap_lamps,
  win_monday,
}

with test_tabs

test "one warm supper of two is saved, but a later visit stays on Monday until it's bettered" {
  set_time_limit(120s)
  tab = open_game()
  lead_ada_home(tab)
  wait(50s)
  expect tab.is_visible("1 of 2 suppers was still warm.")
  expect tab.texts(css(".result .primary")) == ["Try again"]
  tab.visit("/")
  expect tab.texts(css(".today")) == ["Monday"]
  expect read_week(tab, ".day small")[..2] == ["Best: 1 of 2", "3 children"]
  expect read_week(tab, ".day.perfect b").is_empty()

  win_monday(tab)
  expect tab.texts(css(".result .primary")) == ["On to Tuesday"]
  expect read_week(tab, ".day small")[..2] == ["Best: 2 of 2", "3 children"]
  expect read_week(tab, ".day.perfect b") == ["Monday"]
}

test "even a score of nothing is saved, under the day that was played" {
  set_time_limit(120s)
  tab = open_game("/?day=tuesday")
  for _ in 0..2 { tab.click("Lamp A1") }
  wait(63s)
  expect read_week(tab, ".day small")[..3] == ["2 children", "Best: 0 of 3", "4 children"]
}

test "an evening that's given up midway saves no score" {
  tab = open_game()
  lead_ada_home(tab)
  expect tab.texts(css(".score")) == ["1 of 2 warm"]
  tab.click("Start over")
  expect read_week(tab, ".day small")[0] == "2 children"
}

type Exit = start_over | reload | tuesday | new_town | lamplighter | close_tab

// Returns the tab in which the player goes on.
fn leave(tab: BrowserTab, exit: Exit) -> BrowserTab {
  match exit {
    :start_over => tab.click("Start over")
    :reload => tab.reload()
    :tuesday | :new_town => {
      tab.click(css(".today"))
      tab.click(if exit == :tuesday { "Tuesday" } else { "Somewhere new" })
    }
    :lamplighter => tab.click("Watch the lamplighter")
    :close_tab => {
      tab.close()
      return open_game()
    }
  }

  tab
}

test "a score is kept when no supper is left to save, however the player leaves" {
  set_time_limit(120s)
  tab = open_game()
  lead_ben_home(tab)
  wait(19s)
  expect read_suppers(tab) == ["Ada cold", "Ben warm"]
  next = leave(tab, Exit.all[each(0..Exit.all.size)])

  // This is long enough for the lamplighter to save both suppers.
  wait(20s)
  expect read_week(next, ".day small")[..2] == ["Best: 1 of 2", "3 children"]
}

test "nothing is saved by starting over while the last supper has a second left" {
  tab = open_game()
  lead_ben_home(tab)
  wait(17s)
  tab.click("Start over")
  expect read_week(tab, ".day small")[0] == "2 children"
}

test "starting over when every supper is cold saves a score of nothing, in the week's town alone" {
  set_time_limit(120s)
  (is_won, town, time, card) = each(
    (false, 1, 43s, "Best: 0 of 2"),
    (true, 1, 43s, "Best: 2 of 2"),
    (false, 42, 78s, "2 children"),
  )

  tab = open_game("/?day=monday&town={town}")
  if is_won {
    win_monday(tab)
    tab.click("Try again")
  }

  other_days = read_week(tab, ".day small")
  tap_lamps(tab, "A1 A1")
  wait(time)
  expect read_suppers(tab) == ["Ada cold", "Ben cold"]
  tab.click("Start over")
  cards = read_week(tab, ".day small")
  expect cards[0] == card and cards[1..] == other_days[1..]
}

type Move = lead_ada | lead_ben | dawdle

// A house's sign counts down for as long as its supper can be saved.
fn is_counting_down(tab: BrowserTab) -> Bool {
  tab.texts(css(".sign")).any(sign => sign[sign.size - 1].is_digit())
}

fn expect_best_after(earlier: Int?, moves: [Move], exit: Exit) {
  tab = come_back_with(if earlier is some(score) { "\{\"monday\":{score}}" } else { "\{}" })
  tab.visit("/?day=monday")
  tab.set_frame_rate(4)
  tap_lamps(tab, "A1 A1")
  for move in moves {
    match move {
      :lead_ada => lead_ada_home(tab)
      :lead_ben => lead_ben_home(tab)
      :dawdle => _ = becomes_true(22s, () => not is_counting_down(tab))
    }
  }

  var scores = List<Int>()
  if earlier is some(score) { scores.push(score) }
  if not is_counting_down(tab) { scores.push(tab.count(css(".sign"), showing: "✓")) }
  card = if scores.max() is some(best) { "Best: {best} of 2" } else { "2 children" }
  expect read_week(leave(tab, exit), ".day small")[0] == card
}

test "a score that's settled by a child coming in is kept too" {
  expect_best_after(none, [:dawdle, :lead_ben], :close_tab)
}

// An evening takes seconds to play, so this draws from a few seeds, and has no parameters.
test "whenever and however the player leaves, the best score counts just the settled evenings" {
  set_time_limit(120s)
  seed = each(0..24)
  var rng = random.new(seed)
  earlier = if rng.below(2) == 0 { none } else { some(rng.below(3)) }
  moves = List.filled_by(rng.below(6), _ => Move.all[rng.below(Move.all.size)])
  expect_best_after(earlier, moves, Exit.all[seed % Exit.all.size])
}

test "two tabs whose scores are settled at the same moment both keep them" {
  set_time_limit(120s)
  (monday, tuesday) = (open_game("/?day=monday"), open_game("/?day=tuesday"))
  expect tuesday.texts(css(".suppers span")).last() == "52s"
  tap_lamps(tuesday, "A1 A1")
  wait(10s)
  tap_lamps(monday, "A1 A1")
  wait(43s)
  monday.close()
  tuesday.reload()
  expect read_week(tuesday, ".day small")[..2] == ["Best: 0 of 2", "Best: 0 of 3"]
}

const perfect_autumn =
  `"monday":2,"tuesday":3,"wednesday":4,"thursday":5,"friday":6,"saturday":7,"sunday":8`

const perfect_winter = Day.all.map(day => "\"winter-{day.name}\":{day.children}").join(",")

test "a visit opens on the first of the fourteen evenings that isn't perfect, or else the last" {
  (scores, day) = each(
    (`{"monday":2,"tuesday":2,"wednesday":4}`, "Tuesday"),
    (`{"sunday":8}`, "Monday"),
    (`{"monday":2,"tuesday":3}`, "Wednesday"),
    ("\{{perfect_winter}}", "Monday"),
    ("\{{perfect_autumn}}", "Winter Monday"),
    ("\{{perfect_autumn},\"winter-monday\":2,\"winter-tuesday\":2}", "Winter Tuesday"),
    ("\{{perfect_autumn},{perfect_winter}}", "Winter Sunday"),
  )

  tab = come_back_with(scores)
  expect tab.texts(css(".today")) == [day]
  tab.visit("/?day=wednesday")
  expect tab.texts(css(".today")) == ["Wednesday"]
}

test "the scores that were saved before there was a winter are autumn's alone" {
  tab = come_back_with("\{{perfect_autumn}}")
  tab.click(css(".today"))
  expect tab.texts(css(".day small"))[..7] == Day.all.map(day => "{day.children} children")
  expect tab.count(css(".day.perfect")) == 0
  tab.click(role(:tab, "Autumn"))
  expect tab.texts(css(".day small"))[..7]
    == Day.all.map(day => "Best: {day.children} of {day.children}")
}

test "a Monday in each season, settled at the same moment in two tabs, keeps its own score" {
  set_time_limit(120s)
  (autumn, winter) = (open_game("/?day=monday"), open_game("/?season=winter"))
  lead_ben_home(autumn)
  wait(6300ms)

  // Ada's autumn supper has 11.7 seconds left, which is as long as Ben's lasts in winter's dark.
  tap_lamps(winter, "A1 A1")
  wait(13s)
  for tab in [autumn, winter] { tab.reload() }
  expect read_week(autumn, ".day small")[..2] == ["Best: 1 of 2", "3 children"]
  expect read_week(winter, ".day small")[..2] == ["Best: 0 of 2", "3 children"]
}

test "the game can be won when its saved scores can't be read, and it then saves new ones" {
  tab = come_back_with(`"nonsense"`)
  win_monday(tab)
  tab.visit("/")
  expect tab.texts(css(".today")) == ["Tuesday"]
}

test "an evening ends even if there's no room to save its score" {
  tab = open_game()
  tab.set_storage_full(true)
  win_monday(tab)
  expect tab.is_visible("2 of 2 suppers were still warm.")
}

test "a perfect evening leads on to the next, which is where a later visit begins" {
  tab = open_game()
  win_monday(tab)
  tab.click("On to Tuesday")
  expect tab.texts(css(".today, .score")) == ["Tuesday", "0 of 3 warm"]
  tab.visit("/")
  expect tab.texts(css(".today")) == ["Tuesday"]
  tab.click(css(".today"))
  expect tab.texts(css(".day small"))[..2] == ["Best: 2 of 2", "3 children"]
}

test "a worse evening, played at the same time in another tab, leaves the best score alone" {
  set_time_limit(120s)
  (tab, other) = (open_game(), open_game())
  tap_lamps(other, "A1")
  win_monday(tab)
  wait(50s)
  expect other.is_visible("0 of 2 suppers were still warm.")
  other.click(css(".today"))
  expect other.texts(css(".day small"))[0] == "Best: 2 of 2"
}

test "another town's score isn't counted as the week's" {
  tab = open_game("/?day=monday&town=2")
  tap_lamps(tab, "A1 A1")
  wait(70s)
  expect tab.is_visible("Another town")
  tab.click(css(".today"))
  expect tab.texts(css(".day small"))[0] == "2 children"
}
