#!/usr/bin/env -S python3 -B
"""The page at each of the browser's font sizes, which a page test in Stet can't set."""
import itertools
import unittest

from support.playing import WINTER_SUNDAY, run_tests, tab
from support.tab import overlap

# Each screen has the room that Winter Sunday's town gets on it at size 16.
TOWN_ROOMS = {
    (320, 568): (320, 316),
    (360, 680): (360, 428),
    (390, 844): (390, 623),
    (600, 960): (600, 753),
    (820, 1180): (820, 1031),
    (568, 320): (378, 260),
    (667, 375): (477, 327),
    (844, 390): (654, 338),
    (1024, 768): (1024, 607),
    (1180, 820): (1180, 660),
    (1280, 800): (1280, 640),
    (1280, 360): (1090, 296),
}


def spilled_words(selector):
    """The words in each match that aren't wholly inside it, and on the screen."""
    return tab.call("""selector => [...document.querySelectorAll(selector)].flatMap(element => {
      const rooms = [element.getBoundingClientRect(), new DOMRect(0, 0, innerWidth, innerHeight)]
      const texts = document.createTreeWalker(element, NodeFilter.SHOW_TEXT), spilled = []
      while (texts.nextNode()) {
        const words = new Range()
        words.selectNodeContents(texts.currentNode)
        const is_whole = [...words.getClientRects()].every(line => rooms.every(room =>
          room.left <= line.left && line.right <= room.right
            && room.top <= line.top && line.bottom <= room.bottom))
        if (!is_whole) spilled.push(texts.currentNode.data)
      }
      return spilled
    })""", selector)


class LargeType(unittest.TestCase):
    def test_winter_sundays_suppers_and_name_are_whole(self):
        for font, size in itertools.product([16, 20, 24], [(1024, 768), (390, 844)]):
            with self.subTest(font=font, size=size):
                tab.set_font_size(font)
                tab.visit(WINTER_SUNDAY, size, is_phone=size[0] == 390)
                self.assertEqual(tab.texts(".suppers strong"), ["×3"] * 8)
                self.assertIn("Gus 110s ×3", tab.texts(".suppers li"))
                self.assertEqual(tab.texts(".today"), ["Winter Sunday"])
                self.assertEqual(spilled_words(".suppers li, .today"), [])
                if font == 16:
                    self.assertGreaterEqual(min(tab.type_sizes(".sign text")), 11)

    def test_every_supper_and_button_is_whole_on_any_screen_at_any_size_from_16_to_24(self):
        # These have the most suppers and the longest name.
        longest = f"/?day=wednesday&season=winter&town={-2**63}"
        addresses = [WINTER_SUNDAY, "/?day=sunday", longest]
        for address, is_phone in itertools.product(addresses, [False, True]):
            tab.visit(address, is_motion_reduced=True, is_phone=is_phone)
            tab.call("setStyle", ".scene > svg", "display", "none")  # It's slow to paint.
            faults = []
            for font, size in itertools.product(range(16, 25), TOWN_ROOMS):
                tab.set_font_size(font)
                tab.resize(size, is_phone)
                found = spilled_words(".suppers li, .today, .score")
                found += [box for box in tab.boxes("header button") if box.right > size[0]]
                boxes = tab.boxes("header button, .score, .suppers li")
                found += [pair for pair in itertools.combinations(boxes, 2) if overlap(*pair)]
                if found:
                    faults.append((font, size, found))
            with self.subTest(address=address, is_phone=is_phone):
                self.assertEqual(faults, [])

    def test_at_size_16_the_town_keeps_its_room(self):
        tab.set_font_size(16)
        rooms = {}
        for size in TOWN_ROOMS:
            tab.visit(WINTER_SUNDAY, size, is_phone=size[0] < 1000)
            [scene] = tab.boxes(".scene")
            rooms[size] = (scene.right - scene.left, scene.bottom - scene.top)
        self.assertEqual(rooms, TOWN_ROOMS)


run_tests()
