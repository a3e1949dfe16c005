#!/usr/bin/env -S python3 -B
"""The page at each of the browser's font sizes, which a page test in Stet can't set."""
import itertools
import unittest

from support.tab import Tab

WINTER_SUNDAY = "/?day=sunday&season=winter"


def setUpModule():
    global tab
    tab = unittest.enterModuleContext(Tab())


def spilled_words(selector):
    """The words in each match that aren't wholly inside it, and on the screen."""
    return tab.call("""selector => [...document.querySelectorAll(selector)].flatMap(element => {
      const rooms = [element.getBoundingClientRect(), new DOMRect(0, 0, innerWidth, innerHeight)]
      const texts = document.createTreeWalker(element, NodeFilter.SHOW_TEXT), spilled = []
      while (texts.nextNode()) {
        const words = new Range()
        words.selectNodeContents(texts.currentNode)
        const is_whole = [...words.getClientRects()].every(line => rooms.every(room =>
          room.left <= line.left && line.right <= room.right
            && room.top <= line.top && line.bottom <= room.bottom))
        if (!is_whole) spilled.push(texts.currentNode.data)
      }
      return spilled
    })""", selector)


class LargeType(unittest.TestCase):
    def test_winter_sundays_suppers_and_name_are_whole(self):
        for font, size in itertools.product([16, 20, 24], [(1024, 768), (390, 844)]):
            with self.subTest(font=font, size=size):
                tab.set_font_size(font)
                tab.visit(WINTER_SUNDAY, size, is_phone=size[0] == 390)
                self.assertEqual(tab.texts(".suppers strong"), ["×3"] * 8)
                self.assertIn("Gus 110s ×3", tab.texts(".suppers li"))
                self.assertEqual(tab.texts(".today"), ["Winter Sunday"])
                self.assertEqual(spilled_words(".suppers li, .today"), [])
                if font == 16:
                    self.assertGreaterEqual(min(tab.type_sizes(".sign text")), 11)


unittest.main()
