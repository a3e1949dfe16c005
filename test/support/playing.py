"""The tab, the steps and the questions that the scripts share.

Monday's town is mapped in site/src/playing.tests.
"""
import unittest

from .tab import Tab

tab = Tab()

WINTER_SUNDAY = "/?day=sunday&season=winter"


def run_tests():
    """Runs the script's tests, with `tab` open throughout."""
    with tab:
        unittest.main()


def lamp(name):
    return f'[aria-label="Lamp {name}"] .target'


def tap_lamps(names):
    for name in names.split():
        tab.click(lamp(name))


def lead_toward_b2(first):
    """On Monday, this takes five seconds and leaves every lamp out."""
    tap_lamps(first)
    tab.wait(3)
    tap_lamps(f"{first} B2")
    tab.wait(2)
    tap_lamps("B2")


def lead_ada_home():
    lead_toward_b2("B1")


def lead_ben_home():
    lead_toward_b2("C2")
