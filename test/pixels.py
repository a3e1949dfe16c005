#!/usr/bin/env -S python3 -B
"""What the player sees on the screen. Monday's town is mapped in site/src/picture/scene.tests."""
import itertools
import statistics
import unittest

from support.tab import Box, Tab, difference

LAMPLIGHT = (255, 212, 121)
DIAMOND = (124, 196, 230)
HALL_LIGHT = (255, 223, 158)


def setUpModule():
    global tab
    tab = unittest.enterModuleContext(Tab())


def bring_ben_in():
    tab.tap_lamps("C2")
    tab.wait(3)
    tab.tap_lamps("C2 B2")
    tab.wait(2)
    tab.tap_lamps("B2")


def share(pixels, is_counted):
    return sum(map(is_counted, pixels)) / len(pixels)


def calls_seen():
    """The words that stand out plainly, in dark letters on a bright bubble."""
    letters = tab.shares_seen(".call text", contrast=150)
    return [words for words, seen in zip(tab.texts(".call text"), letters) if seen > 0.05]


def lightness(pixels):
    return statistics.median(sum(color) / 3 for color in pixels)


class Looks(unittest.TestCase):
    def test_a_window_glows_when_its_family_sits_down_to_a_warm_supper(self):
        tab.visit()
        bring_ben_in()
        tab.wait(2)
        adas, bens = tab.pixels(tab.boxes(".window"))
        self.assertGreater(share(bens, lambda color: difference(color, LAMPLIGHT) < 20), 0.4)
        self.assertGreater(share(adas, lambda color: max(color) < 100), 0.7)

    def test_a_child_who_has_gone_in_is_not_seen_in_the_street(self):
        tab.visit()
        bring_ben_in()
        tab.wait(2)
        ada, ben = tab.shares_seen(".child", contrast=10)
        self.assertGreater(ada, 0.4)
        self.assertEqual(ben, 0)

    def test_each_parent_calls_within_ten_seconds(self):
        tab.visit()
        seen = set()
        for _ in range(10):
            tab.wait(1)
            seen.update(calls_seen())
        self.assertEqual(seen, {"Ada!", "Ben!"})

    def test_with_reduced_motion_parents_call_without_moving_until_their_child_is_in(self):
        tab.visit(is_motion_reduced=True)
        self.assertEqual(calls_seen(), ["Ada!", "Ben!"])
        callers = tab.boxes(".call, .parent")
        at_first = tab.pixels(callers)
        for seconds in [0.3, 1, 3, 5]:
            tab.wait(seconds)
            self.assertTrue(tab.pixels(callers) == at_first, "a parent or a bubble has moved")
        bring_ben_in()
        self.assertEqual(calls_seen(), ["Ada!"])

    def test_with_reduced_motion_every_word_in_the_town_can_be_seen(self):
        evenings = ["day=monday", "day=sunday", "season=winter", "day=sunday&season=winter"]
        for day, size in itertools.product(evenings, [(1280, 800), (390, 844)]):
            tab.visit(f"/?{day}", size, is_motion_reduced=True)

            # On Monday this shows dusk, then a child in a tie, and then a blown fuse.
            for lamps in ["", "A1 C1", "A2 A3"]:
                tab.tap_lamps(lamps)
                tab.wait(2)
                words = zip(tab.texts(".scene text"), tab.shares_seen(".scene text", contrast=40))
                self.assertEqual([word for word, seen in words if seen < 0.05], [], (day, size))

    def test_sundays_signs_and_initials_can_be_read_on_a_phone(self):
        tab.visit("/?day=sunday", (390, 844))
        self.assertGreaterEqual(min(tab.type_sizes(".sign text")), 11)
        self.assertGreaterEqual(min(tab.type_sizes(".place:not(.small) .initial")), 11)
        self.assertGreaterEqual(min(tab.type_sizes(".small .initial")), 9)

        # The result takes the place of the suppers, and mustn't shrink the town too far.
        tab.tap_lamps("A1 A1")
        tab.wait(84)
        self.assertEqual(tab.texts(".result h2"), ["Night fell before everyone was in"])
        self.assertGreaterEqual(min(tab.type_sizes(".sign text")), 11)

    def test_every_initial_in_a_crowd_can_be_read_in_both_seasons(self):
        for season in ["autumn", "winter"]:
            tab.visit(f"/?day=sunday&season={season}", (390, 844), is_motion_reduced=True)

            # Five gather at D2, and then all eight at C2, where they're torn and then in the dark.
            steps = [("D2", 5), ("D2 F3", 3.5), ("F3 E3", 3.5), ("E3 E2", 3.5), ("E2 C3", 3)]
            for lamps, seconds in steps + [("C3 C2", 6), ("E2", 2), ("C2 E2", 1)]:
                tab.tap_lamps(lamps)
                tab.wait(seconds)
                shares = tab.shares_uncovered(".initial", covers=".child, .raised-badge")
                self.assertEqual(shares, [1] * 8, (season, lamps))
            initials = tab.boxes(".initial")
            self.assertLess(max(it.right for it in initials) - min(it.left for it in initials), 60)

    def test_a_fuses_shape_stays_in_view_over_a_crowd_and_lets_a_tap_through(self):
        tab.visit("/?day=sunday", (390, 844))
        tab.tap_lamps("D2")
        tab.wait(8)

        # A diamond fills half of its box, whose corners are of another color.
        [pixels] = tab.pixels(tab.boxes(".raised-badge.diamond"))
        self.assertTrue(0.35 < share(pixels, lambda color: difference(color, DIAMOND) < 40) < 0.65)
        tab.click(".raised-badge.diamond")
        self.assertEqual(tab.boxes('.lamp[aria-pressed="true"]'), [])

    def test_the_weeks_cards_are_centered_and_in_line_even_when_their_words_wrap(self):
        for width in [340, 390, 520, 1280]:
            tab.visit("/?day=wednesday", (width, 844))
            tab.click(".today")
            tab.wait(1)
            self.assertEqual(tab.texts(".day small")[-1], "As hard as Wednesday")
            for words in [".day b", ".day small"]:
                row_tops = {}
                for card, lines in zip(tab.boxes(".day"), tab.lines(words), strict=True):
                    top = row_tops.setdefault(card.top, lines[0].top)
                    self.assertAlmostEqual(lines[0].top, top, delta=0.5)
                    for line in lines:
                        margins = (line.left - card.left, card.right - line.right)
                        self.assertAlmostEqual(*margins, delta=2)


class Winter(unittest.TestCase):
    def test_snow_lies_on_the_roofs_and_the_ground(self):
        for season, is_snowy in [("autumn", False), ("winter", True)]:
            tab.visit(f"/?season={season}")
            tab.tap_lamps("B1 C2")
            tab.wait(4)  # By now no bubble is over a roof.
            ground, *roofs = tab.pixels([Box(0, 300, 150, 450), *tab.boxes(".roof")])
            self.assertEqual(lightness(ground) > 120, is_snowy)
            for roof in roofs:
                self.assertEqual(share(roof, lambda color: min(color) > 235) > 0.25, is_snowy)

    def test_roads_lamplight_and_fuses_stand_out_as_much_as_in_autumn(self):
        # Each is the share of its box that differs plainly from what's behind it.
        parts = {".road": 20, ".beam": 60, ".ray": 80, ".cap": 80, ".base": 40, ".cabinet": 60}
        seen = {}
        for season in ["autumn", "winter"]:
            tab.visit(f"/?season={season}", is_motion_reduced=True)
            tab.tap_lamps("B1 A2")
            tab.wait(2)
            seen[season] = {
                part: statistics.mean(tab.shares_seen(part, contrast))
                for part, contrast in parts.items()
            }
        for part in parts:
            self.assertGreater(seen["autumn"][part], 0.05, part)
            self.assertGreaterEqual(seen["winter"][part], 0.95 * seen["autumn"][part], part)

    def test_a_child_in_the_dark_shivers_and_their_door_is_open_even_with_reduced_motion(self):
        for is_motion_reduced in [False, True]:
            tab.visit("/?season=winter", (390, 844), is_motion_reduced)
            tab.tap_lamps("B1")
            tab.wait(3)
            adas, bens = (
                share(door, lambda color: difference(color, HALL_LIGHT) < 20)
                for door in tab.pixels(tab.boxes(".door"))
            )
            self.assertTrue(adas < 0.02 and bens > 0.2, (adas, bens))
            [marks] = tab.shares_seen(".shivers", contrast=60)
            self.assertGreater(marks, 0.1)

            children = tab.boxes(".figure")
            at_first = tab.pixels(children)
            tab.wait(0.1)

            # Painting the same shape again can change a pixel by one level.
            pairs = zip(tab.pixels(children), at_first)
            has_moved = [max(map(difference, now, then)) > 1 for now, then in pairs]
            self.assertEqual(has_moved, [False, not is_motion_reduced])

    def test_on_a_phone_every_times_three_is_whole_and_plain(self):
        tab.visit("/?day=sunday&season=winter", (390, 844), is_motion_reduced=True)
        self.assertEqual(tab.texts(".chill text, .suppers strong"), ["×3"] * 16)
        self.assertGreater(min(tab.shares_seen(".chill text, .suppers strong", 100)), 0.1)
        self.assertGreaterEqual(min(tab.type_sizes(".chill text, .sign text")), 11)
        for supper, mark in zip(tab.boxes(".suppers li"), tab.boxes(".suppers strong")):
            self.assertTrue(0 <= supper.left < mark.left and mark.right < supper.right <= 390)


unittest.main()
