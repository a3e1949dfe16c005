#!/usr/bin/env -S python3 -B
"""What the player can still see in a crowd: each initial, the fuse's shape and the lamp's mark."""
import unittest

from support.playing import WINTER_SUNDAY, run_tests, tab, tap_lamps
from support.tab import difference, share

DIAMOND = (124, 196, 230)


class Crowds(unittest.TestCase):
    def test_every_initial_in_a_crowd_can_be_read_in_both_seasons(self):
        for season in ["autumn", "winter"]:
            tab.visit(f"/?day=sunday&season={season}", (390, 844), is_motion_reduced=True)

            # Five gather at D2, and then all eight at C2, where they're torn and then in the dark.
            steps = [("D2", 5), ("D2 F3", 3.5), ("F3 E3", 3.5), ("E3 E2", 3.5), ("E2 C3", 3)]
            for lamps, seconds in steps + [("C3 C2", 6), ("E2", 2), ("C2 E2", 1)]:
                tap_lamps(lamps)
                tab.wait(seconds)
                shares = tab.shares_uncovered(".initial", covers=".child, .raised-badge")
                self.assertEqual(shares, [1] * 8, (season, lamps))
            initials = tab.boxes(".initial")
            self.assertLess(max(it.right for it in initials) - min(it.left for it in initials), 60)

    def test_a_fuses_shape_stays_in_view_over_a_crowd_and_lets_a_tap_through(self):
        tab.visit("/?day=sunday", (390, 844))
        tap_lamps("D2")
        tab.wait(8)

        # A diamond fills half of its box, whose corners are of another color.
        [pixels] = tab.pixels(tab.boxes(".raised-badge.diamond"))
        self.assertTrue(0.35 < share(pixels, lambda color: difference(color, DIAMOND) < 40) < 0.65)
        tab.click(".raised-badge.diamond")
        self.assertEqual(tab.boxes('.lamp[aria-pressed="true"]'), [])


class Marks(unittest.TestCase):
    def test_on_a_phone_marks_are_whole_and_plain_and_hide_no_initial(self):
        tab.visit(WINTER_SUNDAY, (390, 844), is_motion_reduced=True)
        tap_lamps("D2")
        tab.wait(5)
        tab.click('[aria-label="Pause"]')
        tap_lamps("D2 A1")
        tab.wait(1)
        words = ".switch-mark text"
        self.assertEqual(tab.texts(words), ["On", "Off"])
        self.assertGreaterEqual(min(tab.type_sizes(words)), 11)
        self.assertGreater(min(tab.shares_seen(words, contrast=100)), 0.1)
        self.assertEqual(tab.shares_uncovered(words, covers=".child, .tag, .raised-badge"), [1, 1])
        [scene] = tab.boxes(".scene")
        for mark in tab.boxes(".switch-mark"):
            self.assertTrue(scene.left <= mark.left and mark.right <= scene.right, mark)
            self.assertTrue(scene.top <= mark.top and mark.bottom <= scene.bottom, mark)

        self.assertEqual(len(tab.boxes(".child.under_a_lamp")), 5)
        shares = tab.shares_uncovered(".initial", covers=".child, .raised-badge, .switch-mark")
        self.assertEqual(shares, [1] * 8)


run_tests()
