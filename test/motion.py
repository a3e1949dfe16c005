#!/usr/bin/env -S python3 -B
"""What moves, and when. A page test in Stet holds every animation still."""
import unittest

from support.playing import lead_ada_home, lead_ben_home, run_tests, tab, tap_lamps


def parts_that_move(selector, seconds):
    """The class of each match whose place, shape or opacity changes in that time."""
    look = """selector => [...document.querySelectorAll(selector)].map(part => {
      const { translate, rotate, scale, transform, opacity } = getComputedStyle(part)
      const box = part.getBoundingClientRect().toJSON()
      return [part.classList.value, box, translate, rotate, scale, transform, opacity]
    })"""
    at_first, moved = tab.call(look, selector), set()
    for _ in range(round(10 * seconds)):
        tab.wait(0.1)
        pairs = zip(at_first, tab.call(look, selector), strict=True)
        moved.update(then[0] for then, now in pairs if then != now)
    return moved


def calls_heard(seconds):
    """Each bubble that appears in that time, as (tenths of a second from now, words)."""
    showing = """() => [...document.querySelectorAll(".call")]
      .filter(call => getComputedStyle(call).opacity > 0.5).map(call => call.textContent)"""
    calls, before = [], []
    for tenths in range(round(10 * seconds)):
        now = tab.call(showing)
        calls += [(tenths, words) for words in now if words not in before]
        before = now
        tab.wait(0.1)
    return calls


def choose_day(number):
    tab.press("e")
    tab.wait(0.5)
    tab.click(f".day:nth-child({number})")


class Pause(unittest.TestCase):
    def test_a_walking_childs_legs_stop_in_a_pause_and_step_again_after_it(self):
        for season in ["autumn", "winter"]:
            tab.visit(f"/?day=monday&season={season}")
            tap_lamps("B1")
            tab.wait(1.2)
            tab.press("p")
            tab.wait(0.5)
            self.assertEqual(parts_that_move(".child, .child *", 2), set())
            tab.press("p")
            lift = "() => getComputedStyle(document.querySelector('.coral.walking .leg')).translate"
            before = tab.call(lift)
            tab.wait(0.1)
            self.assertNotEqual(tab.call(lift), before)

    def test_no_part_of_any_child_moves_in_a_pause_whatever_they_were_doing(self):
        everyone, seen = ".child, .child *, .tag, .tag *", set()
        kinds = [".walking .on-foot", ".walking .scooter", ".child.walking .toddler"]
        kinds += [".child.torn", ".child.shivering", ".child.under_a_lamp"]
        for season in ["autumn", "winter"]:
            tab.visit(f"/?day=sunday&season={season}")
            for lamps, seconds in [("C2", 1), ("G4", 1), ("", 4), ("E2", 2)]:
                tap_lamps(lamps)
                tab.wait(seconds)
                tab.press("p")
                tab.wait(0.5)
                seen.update(kind for kind in kinds if tab.boxes(kind))
                self.assertEqual(parts_that_move(everyone, 1), set(), (season, lamps))
                tab.press("p")
        self.assertEqual(seen, set(kinds))


class Calls(unittest.TestCase):
    def test_ben_is_called_after_ada_whenever_monday_starts_over(self):
        starts = [lambda: tab.press("r")] * 3 + [lambda: choose_day(1)]
        for seconds, start in zip([7.7, 6, 10, 7.2], starts):
            tab.visit("/?day=monday")
            lead_ben_home()
            self.assertEqual(tab.texts(".call"), ["Ada!"])
            tab.wait(seconds - 5)
            start()
            calls = calls_heard(12)
            self.assertEqual(calls, [(1, "Ada!"), (12, "Ben!"), (89, "Ada!"), (100, "Ben!")])

    def test_parents_call_as_on_a_fresh_page_however_an_evening_begins(self):
        def finish_and_press(button):
            lead_ada_home()
            tab.wait(1)
            tab.click(f".result button:nth-child({button})")

        starts = {
            "a fresh page": lambda: tab.visit("/?day=sunday"),
            "Start over": lambda: tab.click('[aria-label="Start over"]'),
            "the lamplighter": lambda: tab.press("l"),
            "a larger town": lambda: choose_day(7),
            "a new town": lambda: choose_day(8),
            "Try again": lambda: finish_and_press(1),
            "On to Tuesday": lambda: finish_and_press(2),
        }
        for delay, (name, start) in enumerate(starts.items()):
            with self.subTest(name):
                tab.visit("/?day=monday")
                lead_ben_home()
                self.assertEqual(tab.texts(".call"), ["Ada!"])
                tab.wait(0.7 * delay)
                start()
                turns = [(1 + 11 * turn, words) for turn, words in enumerate(tab.texts(".call"))]
                self.assertGreater(len(turns), 1)
                self.assertEqual(calls_heard(1.1 * len(turns)), turns)


run_tests()
