// What a link opens, and which link a town has. test/refused_copy.py has the link that a browser
// won't copy.
import test_tabs { BrowserTab, css }
import ../playing { come_back_with, open_game }

with test_tabs

fn roads(tab: BrowserTab) -> Text? { tab.attribute(css(".road"), "d") }

test "a new town outlasts a reload, and its link shows a friend the same streets" {
  tab = open_game("/?day=friday")
  usual = roads(tab)
  tab.click(css(".today"))
  tab.click("Somewhere new")
  fresh = roads(tab)
  expect fresh != usual
  title = tab.texts(css(".today"))[0]
  number = title.strip_prefix("Friday no. ") else panic("it isn't a Friday")
  expect number.size == 5
  tab.reload()
  expect roads(tab) == fresh

  tab.click(css(".today"))
  tab.click("Copy a link to this town")
  link = tab.copied() else panic("nothing was copied")
  expect link.ends_with("/?day=friday&town={number}")
  expect roads(open_game("/?{link.cut('?').1 else ""}")) == fresh
}

// Like the fingerprints in town.tests, this was recorded from the first version of the game.
test "a link that was shared long ago opens the same town, with the same suppers" {
  tab = open_game("/?day=friday&town=70001")
  expect tab.texts(css(".today")) == ["Friday no. 70001"]
  expect roads(tab)
    == "M0 0L480 0M640 0L800 0M0 0L0 160M160 0L160 480M160 160L800 160M320 0L320 480"
      + "M480 0L480 320M640 0L640 320M320 320L800 320M800 160L800 480M0 320L0 480M0 480L640 480"
  expect tab.texts(css(".sign")) == ["Ada 83", "Ben 59", "Cleo 48", "Dev 31", "Esi 54", "Finn 72"]
}

test "a winter link opens the autumn town of that day and number, and is copied with its season" {
  set_time_limit(120s)
  autumn = open_game("/?day=sunday&town=48213")
  winter = open_game("/?day=sunday&town=48213&season=winter")
  expect winter.texts(css(".today")) == ["Winter Sunday no. 48213"]
  expect roads(winter) == roads(autumn)
    and winter.texts(css(".limit")) == autumn.texts(css(".limit"))
  expect winter.texts(css(".sign")) != autumn.texts(css(".sign"))

  // A screen's first line is its address.
  spring = open_game("/?day=sunday&town=48213&season=spring")
  expect spring.screen().lines()[1..] == autumn.screen().lines()[1..]

  first_seen = winter.screen()
  winter.click(css(".today"))
  winter.click("Copy a link to this town")
  link = winter.copied() else panic("nothing was copied")
  expect link.ends_with("/?day=sunday&town=48213&season=winter")
  expect open_game("/?{link.cut('?').1 else ""}").screen() == first_seen
}

test "a link with a season but no day opens its Monday" {
  (query, title) = each(
    ("season=winter", "Winter Monday"),
    ("season=winter&town=42", "Winter Monday no. 42"),
    ("season=autumn", "Monday"),
    ("season=Winter", "Monday"),
  )

  expect open_game("/?{query}").texts(css(".today")) == [title]
}

test "a broken link opens Monday" {
  tab = open_game(each("/?day=someday&town=x", "/?town=99999999999999999999999", "/?day=&town="))
  expect tab.texts(css(".today")) == ["Monday"]
}

test "any whole number names a town" {
  number = each(0, -7, Int.max_value())
  expect open_game("/?town={number}").texts(css(".today")) == ["Monday no. {number}"]
}

test "a link with a town but no day opens the same town after Monday is won" {
  tab = come_back_with(`{"monday":2}`)
  tab.visit("/?town=42")
  expect tab.texts(css(".today")) == ["Monday no. 42"]
}

test "any link that names a day, a town or a season opens it whatever has been won" {
  set_time_limit(120s)
  query = each(
    "town=1",
    "day=&town=-7",
    "day=Friday&town=70001",
    "day=friday",
    "day=monday&town=x",
    "season=winter",
    "season=spring",
  )
  newcomer = open_game("/?{query}")
  first_seen = newcomer.screen()

  days_won = Day.all[..each(1, 4, 7)]
  tab = come_back_with("\{{days_won.map(day => "\"{day.name}\":{day.children}").join(",")}}")
  tab.visit("/?{query}")
  expect tab.screen() == first_seen
}

test "a town's link is copied just as the address gives it, whatever its number" {
  query = each("?day=sunday&town=-7&season=winter", "?day=monday&town={Int.min_value()}")
  tab = open_game("/{query}")
  tab.click(css(".today"))
  tab.click("Copy a link to this town")
  expect (tab.copied() else "").ends_with("/{query}")
}

test "the weeks' evenings lead from autumn's Monday to Winter Sunday, and no other town leads on" {
  var titles = List<Text>(), next = some(Link.in_week(:autumn, :monday))
  while next is some(link) {
    titles.push(link.day.title_in(link.season))
    expect link.number == 1 and Link { ..link, number: 2 }.next() is none
    next = link.next()
  }

  days = Day.all.map(day => day.title())
  expect titles == days + days.map(day => "Winter {day}")
}
