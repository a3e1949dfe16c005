#!/usr/bin/env -S python3 -B
"""What the player sees of winter: its snow, and its children in the dark."""
import itertools
import statistics
import unittest

from support.playing import WINTER_SUNDAY, run_tests, tab, tap_lamps
from support.tab import Box, difference, overlap, share

HALL_LIGHT = (255, 223, 158)


def lightness(pixels):
    return statistics.median(sum(color) / 3 for color in pixels)


class Winter(unittest.TestCase):
    def test_snow_lies_on_the_roofs_and_the_ground(self):
        for season, is_snowy in [("autumn", False), ("winter", True)]:
            tab.visit(f"/?season={season}")
            tap_lamps("B1 C2")
            tab.wait(4)  # By now no bubble is over a roof.
            ground, *roofs = tab.pixels([Box(0, 300, 150, 450), *tab.boxes(".roof")])
            self.assertEqual(lightness(ground) > 120, is_snowy)
            for roof in roofs:
                self.assertEqual(share(roof, lambda color: min(color) > 235) > 0.25, is_snowy)

    def test_roads_lamplight_and_fuses_stand_out_as_much_as_in_autumn(self):
        # Each is the share of its box that differs plainly from what's behind it.
        parts = {".road": 20, ".beam": 60, ".ray": 80, ".cap": 80, ".base": 40, ".cabinet": 60}
        seen = {}
        for season in ["autumn", "winter"]:
            tab.visit(f"/?season={season}", is_motion_reduced=True)
            tap_lamps("B1 A2")
            tab.wait(2)
            seen[season] = {
                part: statistics.mean(tab.shares_seen(part, contrast))
                for part, contrast in parts.items()
            }
        for part in parts:
            self.assertGreater(seen["autumn"][part], 0.05, part)
            self.assertGreaterEqual(seen["winter"][part], 0.95 * seen["autumn"][part], part)

    def test_a_child_in_the_dark_shivers_and_their_door_is_open_even_with_reduced_motion(self):
        for is_motion_reduced in [False, True]:
            tab.visit("/?season=winter", (390, 844), is_motion_reduced)
            tap_lamps("B1")
            tab.wait(3)
            adas, bens = (
                share(door, lambda color: difference(color, HALL_LIGHT) < 20)
                for door in tab.pixels(tab.boxes(".door"))
            )
            self.assertTrue(adas < 0.02 and bens > 0.2, (adas, bens))
            [shivers] = tab.shares_seen(".shivers", contrast=60)
            self.assertGreater(shivers, 0.1)

            children = tab.boxes(".figure")
            at_first = tab.pixels(children)
            tab.wait(0.1)

            # Painting the same shape again can change a pixel by one level.
            pairs = zip(tab.pixels(children), at_first)
            has_moved = [max(map(difference, now, then)) > 1 for now, then in pairs]
            self.assertEqual(has_moved, [False, not is_motion_reduced])

    def test_on_a_phone_every_times_three_is_whole_and_plain(self):
        tab.visit(WINTER_SUNDAY, (390, 844), is_motion_reduced=True)
        self.assertEqual(tab.texts(".chill text, .suppers strong"), ["×3"] * 16)
        self.assertGreater(min(tab.shares_seen(".chill text, .suppers strong", 100)), 0.1)
        self.assertGreaterEqual(min(tab.type_sizes(".chill text, .sign text")), 11)
        for supper, times in zip(tab.boxes(".suppers li"), tab.boxes(".suppers strong")):
            self.assertTrue(0 <= supper.left < times.left and times.right < supper.right <= 390)

        # Once five children have gathered, the signs are still large and apart.
        tap_lamps("D2")
        tab.wait(5)
        self.assertEqual(tab.texts(".chill text, .suppers strong"), ["×3"] * 6)
        self.assertGreaterEqual(min(tab.type_sizes(".chill text, .sign text")), 11)
        for a, b in itertools.combinations(tab.boxes(".sign, .chill"), 2):
            self.assertFalse(overlap(a, b), (a, b))


run_tests()
