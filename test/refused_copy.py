#!/usr/bin/env -S python3 -B
"""Copying a link in a browser that refuses to. A page test in Stet can't make it refuse."""
import unittest

from support.playing import run_tests, tab


def copy_link(is_allowed):
    tab.start_afresh()
    tab.visit("/?day=friday&town=42&season=winter", is_motion_reduced=True)
    answer = "resolve" if is_allowed else "reject"
    tab.call("answer => { navigator.clipboard.writeText = () => Promise[answer]() }", answer)
    tab.press("e")
    tab.wait(0.1)
    tab.click("dialog .row .ghost")
    tab.wait(0.1)


def shows(words):
    return words in tab.call("() => document.body.innerText")


class Copying(unittest.TestCase):
    def test_a_notice_gives_the_link_that_the_browser_refused_and_stays(self):
        copy_link(is_allowed=False)
        link = tab.call("() => location.origin") + "/?day=friday&town=42&season=winter"
        notice = f"This browser wouldn't copy it. The link is {link}\n"
        self.assertTrue(shows(notice))
        tab.run_timers(10)
        self.assertTrue(shows(notice))

    def test_the_notice_of_a_link_that_was_copied_is_gone_in_that_time(self):
        copy_link(is_allowed=True)
        self.assertTrue(shows("Link copied."))
        tab.run_timers(10)
        self.assertFalse(shows("Link copied."))


run_tests()
