#!/usr/bin/env -S python3 -B
"""Which touches are taps, once fingers move. A page test in Stet can't see the page zoom."""
import itertools
import unittest

from support.playing import lamp, run_tests, tab, tap_lamps

ORDERS = list(itertools.permutations([1, 2]))


class Hand:
    """Fingers on a phone that has just opened Monday. Its lamps are 119 pixels apart."""

    def __init__(self, season="winter"):
        tab.start_afresh()
        tab.visit(f"/?day=monday&season={season}", (390, 844), is_phone=True)
        tab.pixels([])  # A page hears no touch until it has been painted.
        self.points, self.now = {}, tab.call("() => Date.now() / 1000")

    def send(self, kind, fingers):
        # The events carry their own times, so a slow machine makes the same gesture.
        self.now += 0.01
        points = [{"id": it, "x": self.points[it].real, "y": self.points[it].imag} for it in fingers]
        tab.send("Input.dispatchTouchEvent", type=kind, touchPoints=points, timestamp=self.now)

    def land(self, finger, selector):
        [box] = tab.boxes(selector)
        self.points[finger] = complex(box.left + box.right, box.top + box.bottom) / 2
        self.send("touchStart", self.points)

    def slide(self, ways):
        """Each finger's way is a complex number of pixels, with down as the imaginary part."""
        for _ in range(8):
            for finger, way in ways.items():
                self.points[finger] += way / 8
            self.send("touchMove", self.points)

    def lift(self, *fingers):
        for finger in fingers:
            self.send("touchEnd", [finger])
            del self.points[finger]
        tab.wait(0.1)


def lit():
    return tab.call("""() => [...document.querySelectorAll(".lamp[aria-pressed=true]")]
      .map(lamp => lamp.getAttribute("aria-label").slice(5))""")


def is_zoomed():
    return tab.call("() => visualViewport.scale > 1")


class Gestures(unittest.TestCase):
    def assert_untouched(self):
        self.assertEqual(lit(), [])
        self.assertEqual(len(tab.boxes('[aria-label="Pause"]:disabled')), 1)

    def test_a_drag_and_a_pinch_switch_nothing_and_the_pinch_zooms(self):
        hand = Hand()
        hand.land(1, lamp("A1"))
        hand.slide({1: 119j})
        hand.lift(1)
        hand.land(1, lamp("B1"))
        hand.land(2, lamp("B2"))
        hand.slide({1: -50, 2: 50})
        hand.lift(1, 2)
        self.assertTrue(is_zoomed())
        self.assert_untouched()

    def test_a_pinch_switches_nothing_even_under_a_finger_that_holds_still(self):
        for way, order in itertools.product([40, 100, -60], ORDERS):
            hand = Hand()
            hand.land(1, lamp("B1"))
            hand.land(2, lamp("B2"))
            hand.slide({2: way})
            hand.lift(*order)
            self.assertEqual(is_zoomed(), way > 0)
            self.assert_untouched()

    def test_a_drag_or_a_pinch_marks_nothing(self):
        hand = Hand()
        tap_lamps("A1")
        tab.click('[aria-label="Pause"]')
        hand.land(1, ".coach")
        hand.land(2, lamp("C1"))
        hand.slide({2: 40})
        hand.slide({2: -40})
        hand.lift(2, 1)
        hand.land(1, lamp("B1"))
        hand.land(2, ".coach")
        hand.slide({2: -100j})
        hand.lift(2, 1)
        self.assertEqual(tab.texts(".coach"), ["Paused. Tap lamps to mark them, then Resume."])

    def test_a_finger_may_roll_as_far_with_company_as_it_may_alone(self):
        for has_company, (way, lamps) in itertools.product([False, True], [(14, ["B1"]), (17, [])]):
            hand = Hand()
            if has_company:
                hand.land(2, ".sun")
            hand.land(1, lamp("B1"))
            hand.slide({1: way})
            hand.lift(*list(hand.points))
            self.assertEqual(lit(), lamps, has_company)

    def test_a_tap_counts_beside_a_finger_that_has_slid_or_is_still_sliding(self):
        # These slide toward B2. Once the page zooms, Chromium's made-up fingers can't hold still.
        ways = {".sun": 50j, ".coach": -50j, lamp("A3"): -50 + 50j}
        for place, is_still_sliding in itertools.product(ways, [False, True]):
            hand = Hand()
            hand.land(1, place)
            hand.slide({1: -40})
            hand.land(2, lamp("B2"))
            if is_still_sliding:
                hand.slide({1: ways[place]})
            hand.lift(2, 1)
            self.assertEqual(lit(), ["B2"], (place, is_still_sliding))

    def test_a_tap_counts_even_if_the_bubble_under_it_has_gone_by_the_time_it_lifts(self):
        hand = Hand("autumn")
        tap_lamps("A3")
        self.assertEqual(tab.texts('[aria-label="Lamp A3"] .hint'), ["Put me out"])
        hand.land(1, ".hint")
        hand.land(2, '[aria-label="Pause"]')
        hand.lift(2)
        self.assertEqual(tab.texts(".hint"), [])
        hand.lift(1)
        self.assertEqual(tab.texts('[aria-label="Lamp A3"] .switch-mark'), ["Off"])


run_tests()
