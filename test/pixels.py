#!/usr/bin/env -S python3 -B
"""What the player sees of homes, words and the week's cards."""
import itertools
import unittest

from support.playing import lead_ben_home, run_tests, tab, tap_lamps
from support.tab import difference, share

LAMPLIGHT = (255, 212, 121)


def calls_seen():
    """The words that stand out plainly, in dark letters on a bright bubble."""
    letters = tab.shares_seen(".call text", contrast=150)
    return [words for words, seen in zip(tab.texts(".call text"), letters) if seen > 0.05]


class Looks(unittest.TestCase):
    def test_a_window_glows_when_its_family_sits_down_to_a_warm_supper(self):
        tab.visit()
        lead_ben_home()
        tab.wait(2)
        adas, bens = tab.pixels(tab.boxes(".window"))
        self.assertGreater(share(bens, lambda color: difference(color, LAMPLIGHT) < 20), 0.4)
        self.assertGreater(share(adas, lambda color: max(color) < 100), 0.7)

    def test_a_child_who_has_gone_in_is_not_seen_in_the_street(self):
        tab.visit()
        lead_ben_home()
        tab.wait(2)
        ada, ben = tab.shares_seen(".child", contrast=10)
        self.assertGreater(ada, 0.4)
        self.assertEqual(ben, 0)

    def test_each_parent_calls_within_ten_seconds(self):
        tab.visit()
        seen = set()
        for _ in range(10):
            tab.wait(1)
            seen.update(calls_seen())
        self.assertEqual(seen, {"Ada!", "Ben!"})

    def test_with_reduced_motion_parents_call_without_moving_until_their_child_is_in(self):
        tab.visit(is_motion_reduced=True)
        self.assertEqual(calls_seen(), ["Ada!", "Ben!"])
        callers = tab.boxes(".call, .parent")
        at_first = tab.pixels(callers)
        for seconds in [0.3, 1, 3, 5]:
            tab.wait(seconds)
            self.assertTrue(tab.pixels(callers) == at_first, "a parent or a bubble has moved")
        lead_ben_home()
        self.assertEqual(calls_seen(), ["Ada!"])

    def test_with_reduced_motion_every_word_in_the_town_can_be_seen(self):
        evenings = ["day=monday", "day=sunday", "season=winter", "day=sunday&season=winter"]
        for day, size in itertools.product(evenings, [(1280, 800), (390, 844)]):
            tab.visit(f"/?{day}", size, is_motion_reduced=True)

            # On Monday this shows dusk, then a child in a tie, and then a blown fuse.
            for lamps in ["", "A1 C1", "A2 A3"]:
                tap_lamps(lamps)
                tab.wait(2)
                words = zip(tab.texts(".scene text"), tab.shares_seen(".scene text", contrast=40))
                self.assertEqual([word for word, seen in words if seen < 0.05], [], (day, size))

    def test_sundays_signs_and_initials_can_be_read_on_a_phone(self):
        tab.visit("/?day=sunday", (390, 844))
        self.assertGreaterEqual(min(tab.type_sizes(".sign text")), 11)
        self.assertGreaterEqual(min(tab.type_sizes(".place:not(.toddler) .initial")), 11)
        self.assertGreaterEqual(min(tab.type_sizes(".toddler .initial")), 9)

        # The result takes the place of the suppers, and mustn't shrink the town too far.
        tap_lamps("A1 A1")
        tab.wait(84)
        self.assertEqual(tab.texts(".result h2"), ["Night fell before everyone was in"])
        self.assertGreaterEqual(min(tab.type_sizes(".sign text")), 11)

    def test_the_weeks_cards_are_centered_and_in_line_even_when_their_words_wrap(self):
        for width in [340, 390, 520, 1280]:
            tab.visit("/?day=wednesday", (width, 844))
            tab.click(".today")
            tab.wait(1)
            self.assertEqual(tab.texts(".day small")[-1], "As hard as Wednesday")
            for words in [".day b", ".day small"]:
                row_tops = {}
                for card, lines in zip(tab.boxes(".day"), tab.lines(words), strict=True):
                    top = row_tops.setdefault(card.top, lines[0].top)
                    self.assertAlmostEqual(lines[0].top, top, delta=0.5)
                    for line in lines:
                        margins = (line.left - card.left, card.right - line.right)
                        self.assertAlmostEqual(*margins, delta=2)


run_tests()
