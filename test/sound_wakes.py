#!/usr/bin/env python3
"""Checks in Chromium that a press starts the audio, or wakes it. A page test can't hear."""
from support.listening import RUN_IT_BACK, open_tab, watch_to_the_end, win


def hear_a_replay_after_the_browser_pauses_the_sound(tab):
    tab.visit("/?play=1")
    win(tab)
    started_in = set(tab.run("ears.tries"))
    watch_to_the_end(tab)
    tab.wait_until("!ears.isLoud()")
    tab.run("ears.context.suspend()")
    tab.run("ears.notes = 0; ears.wasLoud = false")

    tab.click(RUN_IT_BACK)
    watch_to_the_end(tab)
    assert tab.run("ears.context.state") == "running", "The audio is still asleep."
    assert tab.run("ears.notes > 0 && ears.wasLoud"), "The replay wasn't heard."
    assert started_in == {"click"}, started_in


with open_tab() as tab:
    hear_a_replay_after_the_browser_pauses_the_sound(tab)
