#!/usr/bin/env python3
"""Checks in Chromium that the keys go by their place.

A page test can only press a key that types what it does on a QWERTY keyboard.
"""
from support.chromium import open_tab


def win_on_a_french_keyboard(tab):
    tab.visit("/?play=1")
    tab.press("KeyW", "z")
    assert tab.text(".coach").startswith("Looking up."), tab.text(".coach")
    tab.press("KeyQ", "a")
    assert tab.text(".coach").startswith("Looking up-left."), tab.text(".coach")
    tab.press("KeyO", "o")
    expect_three_stars(tab)


def score_on_a_dvorak_keyboard_without_a_restart_or_a_hint(tab):
    tab.visit("/?play=1")
    tab.press("KeyQ", "'")
    tab.press("KeyO", "r")
    expect_three_stars(tab)

    tab.press("KeyR", "p")
    tab.press("KeyQ", "'")
    tab.press("KeyJ", "h")
    assert tab.text(".play-by-play li:has(span)").startswith("Look ↖ Pass ←")

    tab.press("KeyR", "p")
    tab.press("KeyQ", "'")
    tab.press("KeyO", "r")
    expect_three_stars(tab)


def look_and_ask_on_german_and_russian_keyboards(tab):
    tab.visit("/?play=2")
    tab.press("KeyZ", "y")
    assert tab.text(".coach").startswith("Looking down-left."), tab.text(".coach")
    tab.press("KeyW", "ц")
    assert tab.text(".coach").startswith("Looking up."), tab.text(".coach")
    tab.press("KeyH", "р")
    assert tab.text(".coach").startswith("Keep looking up, and pass"), tab.text(".coach")


def expect_three_stars(tab):
    tab.wait_until("document.querySelector('.result')")
    assert tab.text(".play-by-play li:has(span)") == "Look ↖ Pass ↗ Shooter open on H3"
    assert tab.text(".result .earned") == "Scored Made par No hints"


with open_tab() as tab:
    win_on_a_french_keyboard(tab)
    score_on_a_dvorak_keyboard_without_a_restart_or_a_hint(tab)
    look_and_ask_on_german_and_russian_keyboards(tab)
