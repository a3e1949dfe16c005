// Monday's town is mapped in ../playing.tests.
import test_tabs { css, wait }
import ../playing { coach_says, count_lit_lamps, open_game, tap_lamps }

with test_tabs

test "a lamp shows a ray for each level as it warms, and loses them all when it's put out" {
  tab = open_game()
  tap_lamps(tab, "C1")
  wait(300ms)
  for rays in [0, 1, 2, 3, 3] {
    expect tab.count(css(".ray")) == rays
    wait(500ms)
  }

  tap_lamps(tab, "C1")
  expect tab.count(css(".ray")) == 0 and count_lit_lamps(tab) == 0
}

test "a lamp lights just the streets that it can be seen from" {
  tab = open_game()
  tap_lamps(tab, "B1")
  expect tab.attribute(css(".beam"), "d") == "M0 0L320 0M160 0L160 160"
}

test "the fuse box counts its lamps, blows at one too many, and is mended in five seconds" {
  tab = open_game()
  expect tab.texts(css(".limit")) == ["3"]
  tap_lamps(tab, "A1 B1")
  expect tab.count(css(".socket.used")) == 2 and tab.count(css(".fuse.full")) == 0
  tap_lamps(tab, "C1")
  expect tab.name_of(css(".fuse.full")) == "The round fuse: 3 of 3 lit"
  tap_lamps(tab, "A2")
  expect tab.name_of(css(".fuse")) == "The round fuse: blown"
  wait(4500ms)
  tap_lamps(tab, "A1")
  expect count_lit_lamps(tab) == 0 and tab.texts(css(".repair")) == ["1s"]
  wait(1s)
  tap_lamps(tab, "A1")
  expect tab.name_of(css(".fuse")) == "The round fuse: 1 of 3 lit"
}

test "each lamp stands on the shape of the fuse that it loads, and dies with that fuse" {
  tab = open_game("/?day=thursday")
  expect tab.texts(css(".limit")) == ["1", "2", "1"]
  tap_lamps(tab, "A2 C2 E3")
  expect tab.name_of(css(".fuse.round")) == "The round fuse: 0 of 1 lit"
  expect tab.name_of(css(".fuse.diamond")) == "The diamond fuse: 2 of 2 lit"
  expect tab.name_of(css(".fuse.square")) == "The square fuse: 1 of 1 lit"
  expect tab.name_of(css(".lamp.square[aria-pressed=true]")) == "Lamp E3"
  tap_lamps(tab, "E2")
  expect tab.count(css(".lamp.dead")) == 5 and tab.count(css(".lamp.square.dead")) == 5
  expect tab.count(css(".lamp.diamond[aria-pressed=true]")) == 2 and count_lit_lamps(tab) == 2
  expect coach_says(tab).contains("The square fuse allows only 1 lamp at a time.")
}

test "a lamp shows its fuse's shape on its lantern for as long as children hide its base" {
  // Sunday's children start under three round lamps, three diamonds and a square.
  tab = open_game("/?day=sunday")
  expect tab.count(css(".raised-badge")) == 7 and tab.count(css(".raised-badge.round")) == 3
  expect tab.attribute(css(".raised-badge.square"), "d") == Badge.square.outline

  // Five of them gather at D2, from one round lamp and all three diamonds.
  tap_lamps(tab, "D2")
  wait(8s)
  expect tab.count(css(".raised-badge")) == 4
  expect tab.attribute(css(".raised-badge.diamond"), "d") == Badge.diamond.outline
  expect tab.attribute(css(".raised-badge.diamond"), "transform") == "translate(480 94)"
}

test "a fuse's cable runs to every lamp that shares it, and to no other" {
  tab = open_game("/?day=tuesday")
  badge = each("round", "diamond")
  cable = tab.attribute(css(".cable.{badge}"), "d") else panic("there's no cable")
  points = cable.replace("L", "M").split('M').list()
  for column, letter in ["A", "B", "C", "D"] {
    for row in 0..3 {
      description = tab.attribute("Lamp {letter}{row + 1}", "aria-description")
      is_wired = points.has("{column * 160} {row * 160}")
      expect is_wired == (description == "plain lamp on the {badge} fuse")
    }
  }
}

test "two blown fuses each count down by themselves" {
  tab = open_game("/?day=thursday")
  tap_lamps(tab, "E2 E3")
  wait(2s)
  tap_lamps(tab, "A2 B2 C2")
  wait(1500ms)
  expect tab.texts(css(".repair")) == ["4s", "2s"] and tab.count(css(".cable.blown")) == 2
  wait(2s)
  expect tab.name_of(css(".fuse.blown")) == "The diamond fuse: blown"
  wait(2s)
  expect tab.count(css(".blown, .lamp.dead")) == 0
}

test "a grand lamp has three lanterns and five rays, and a child's speed shows too" {
  tab = open_game("/?day=sunday")
  tap_lamps(tab, "G1")
  wait(4s)
  expect tab.count(css(".lamp[aria-pressed=true] .glass")) == 3 and tab.count(css(".ray")) == 5
  expect tab.count(css(".scooter")) == 2 and tab.count(css(".sky .scooter, .mint .scooter")) == 2
  expect tab.count(css(".child .toddler")) == 1 and tab.count(css(".child.rose .toddler")) == 1
}

test "a pause stops a lamp warming, and starting over puts it out" {
  tab = open_game()
  expect tab.is_disabled("Pause")
  tap_lamps(tab, "C1")
  wait(800ms)
  tab.click("Pause")
  wait(5s)
  expect tab.count(css(".ray")) == 1
  tab.click("Resume")
  wait(1s)
  expect tab.count(css(".ray")) == 3
  tab.click("Start over")
  expect count_lit_lamps(tab) == 0 and tab.is_disabled("Pause")
}

test "a child is drawn at the lamp that drew her, and one who can't see it stays put" {
  tab = open_game()
  tap_lamps(tab, "C1")
  wait(5s)
  expect tab.attribute(css(".child.coral"), "style") == "transform: translate(320px, 0px);"
  expect tab.attribute(css(".child.sky"), "style") == "transform: translate(320px, 320px);"
}

test "a child in a tie shows a question mark until it's broken" {
  tab = open_game()
  tap_lamps(tab, "A1 C1")
  wait(3s)
  expect tab.count(css(".child.coral .thought")) == 1 and tab.count(css(".thought")) == 1
  tap_lamps(tab, "A1")
  expect tab.count(css(".thought")) == 0 and tab.count(css(".child.coral.walking")) == 1
}

test "in a crowd that's torn, only the back row shows question marks, so none is over an initial" {
  tab = open_game("/?day=sunday")
  tap_lamps(tab, "C2")
  wait(8s)
  tap_lamps(tab, "E2")
  wait(2s)
  expect tab.count(css(".child.torn")) == 6 and tab.count(css(".thought")) == 3
}

test "a parent waits under a countdown, and then the family sits down in a glowing window" {
  tab = open_game()
  wait(5s)
  expect tab.texts(css(".sign")) == ["Ada 23", "Ben 42"] and tab.count(css(".parent")) == 2
  expect tab.attribute(css(".house.coral"), "transform") == "translate(160 80)"
  tap_lamps(tab, "B1")
  wait(3s)
  tap_lamps(tab, "B1 B2")
  wait(2500ms)
  expect tab.texts(css(".sign")) == ["Ada ✓", "Ben 37"] and tab.count(css(".parent")) == 1
  expect tab.name_of(css(".house.warm")) == "Ada's house" and tab.count(css(".diners")) == 1
  expect tab.attribute(css(".child.coral"), "aria-hidden") == "true"
  expect tab.attribute(css(".child.sky"), "aria-hidden") == "false"
}

test "the sky darkens as the evening goes on" {
  tab = open_game()
  expect tab.attribute(css(".night"), "opacity") == "0%"
  tap_lamps(tab, "A1")

  // This is a quarter of the way to nightfall, when the shade is 33%.
  wait(13s)
  expect tab.attribute(css(".night"), "opacity") == "8%"
}

test "when a winter night is brought forward, the sky has no jump, and is dark in time" {
  tab = open_game("/?season=winter")
  tap_lamps(tab, "A1 A1")

  // The score is settled after 11.7 seconds, about a quarter of the way to the latest nightfall.
  for (time, shade) in [(11_500ms, "8%"), (500ms, "8%"), (5s, "17%"), (5s, "33%")] {
    wait(time)
    expect tab.attribute(css(".night"), "opacity") == shade
  }
}

test "the largest town fits the screen, and holds still when play begins" {
  set_time_limit(120s)
  (width, height) = each((360, 680), (390, 844), (667, 375), (820, 1180), (1280, 800))
  tab = open_game(each("/?day=sunday", "/?day=sunday&season=winter"))
  tab.resize(width, height)
  expect not tab.overflows_horizontally(css("html, header, footer"))
  room = tab.bounding_box(css(".scene"))
  for box in tab.bounding_boxes(css(".lamp, .sign, .cabinet")) {
    expect room.x <= box.x and box.x + box.width <= room.x + room.width
    expect room.y <= box.y and box.y + box.height <= room.y + room.height
  }

  expect tab.bounding_box("Lamp A1").width >= 36.0
  tab.tap("Lamp A1")
  expect count_lit_lamps(tab) == 1 and tab.bounding_box(css(".scene")) == room
}

test "turning the phone turns the town, and the evening carries on" {
  tab = open_game("/?day=sunday")
  tap_lamps(tab, "G2")
  expect tab.attribute("Lamp G2", "transform") == "translate(960 160)"
  tab.resize(390, 844)
  expect tab.attribute("Lamp G2", "transform") == "translate(160 960)"
  expect count_lit_lamps(tab) == 1
}
