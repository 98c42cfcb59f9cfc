#!/usr/bin/env python3
"""Checks in Chromium that with the sound off, the page makes no sound. A page test can't hear."""
from support.listening import (RUN_IT_BACK, SOUND, let_the_audio_run, listen_afresh, open_tab,
                               watch_to_the_end, win)


def expect_silence(tab):
    heard = tab.run("({ notes: ears.notes, wasLoud: ears.wasLoud, tries: ears.tries })")
    assert heard == {"notes": 0, "wasLoud": False, "tries": []}, f"The sound is off, but {heard}"


def turn_it_off_and_on_between_films(tab):
    tab.visit("/?play=1")
    win(tab)
    watch_to_the_end(tab)
    assert tab.run("ears.notes > 0 && ears.wasLoud")
    tab.wait_until("!ears.isLoud()")

    listen_afresh(tab)
    tab.click(SOUND)
    tab.click("button('Restart')")
    win(tab)
    watch_to_the_end(tab)
    tab.click(RUN_IT_BACK)
    watch_to_the_end(tab)
    expect_silence(tab)

    tab.visit("/?play=1")
    win(tab)
    watch_to_the_end(tab)
    expect_silence(tab)

    tab.click(SOUND)
    tab.click(RUN_IT_BACK)
    watch_to_the_end(tab)
    assert tab.run("ears.notes > 0 && ears.wasLoud")


def turn_it_off_during_the_fanfare(tab):
    tab.visit("/?play=1")
    win(tab)
    watch_to_the_end(tab)
    tab.click(SOUND)
    let_the_audio_run(tab, 0.1)
    assert not tab.run("ears.isLoud()"), "The fanfare went on."


with open_tab() as tab:
    turn_it_off_and_on_between_films(tab)
    turn_it_off_during_the_fanfare(tab)
