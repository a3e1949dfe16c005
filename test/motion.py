#!/usr/bin/env -S python3 -B
"""What moves, and when. A page test in Stet holds every animation still."""
import unittest

from support.tab import Tab


def setUpModule():
    global tab
    tab = unittest.enterModuleContext(Tab())


def parts_that_move(selector, seconds):
    """The class of each match whose place, shape or opacity changes in that time."""
    look = """selector => [...document.querySelectorAll(selector)].map(part => {
      const { translate, rotate, scale, transform, opacity } = getComputedStyle(part)
      const box = part.getBoundingClientRect().toJSON()
      return [part.classList.value, box, translate, rotate, scale, transform, opacity]
    })"""
    at_first, moved = tab.call(look, selector), set()
    for _ in range(round(10 * seconds)):
        tab.wait(0.1)
        pairs = zip(at_first, tab.call(look, selector), strict=True)
        moved.update(then[0] for then, now in pairs if then != now)
    return moved


class Pause(unittest.TestCase):
    def test_a_walking_childs_legs_stop_in_a_pause_and_step_again_after_it(self):
        for season in ["autumn", "winter"]:
            tab.visit(f"/?day=monday&season={season}")
            tab.tap_lamps("B1")
            tab.wait(1.2)
            tab.press("p")
            tab.wait(0.5)
            self.assertEqual(parts_that_move(".child, .child *", 2), set())
            tab.press("p")
            lift = "() => getComputedStyle(document.querySelector('.coral.walking .leg')).translate"
            before = tab.call(lift)
            tab.wait(0.1)
            self.assertNotEqual(tab.call(lift), before)


unittest.main()
