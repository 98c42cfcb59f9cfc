#!/usr/bin/env python3
"""Checks in Chromium that with the sound off, the page makes no sound. A page test can't hear."""
from support.listening import (RUN_IT_BACK, SOUND, let_the_audio_run, listen_afresh, open_tab,
                               watch_to_the_end, win)


def expect_silence(tab):
    heard = tab.run("({ notes: ears.notes, wasLoud: ears.wasLoud, tries: ears.tries })")
    assert heard == {"notes": 0, "wasLoud": False, "tries": []}, f"The sound is off, but {heard}"


def turn_it_off_and_on_between_films(tab):
    tab.visit("/?play=1")
    win(tab)
    watch_to_the_end(tab)
    assert tab.run("ears.notes > 0 && ears.wasLoud")
    tab.wait_until("!ears.isLoud()")

    listen_afresh(tab)
    tab.click(SOUND)
    tab.click("button('Restart')")
    win(tab)
    watch_to_the_end(tab)
    tab.click(RUN_IT_BACK)
    watch_to_the_end(tab)
    expect_silence(tab)

    tab.visit("/?play=1")
    win(tab)
    watch_to_the_end(tab)
    expect_silence(tab)

    tab.click(SOUND)
    tab.click(RUN_IT_BACK)
    watch_to_the_end(tab)
    assert tab.run("ears.notes > 0 && ears.wasLoud")


def lose(tab, moves):
    for look, throw in moves:
        tab.wait_until("document.querySelector('.stage.aiming')")
        tab.click(f"button('Look {look}')")
        tab.click(f"button('Pass {throw}')")
    tab.wait_until("document.querySelector('.turnover')")


def cause_the_whistle(tab):
    lose(tab, [("left", "up-right")])


def cause_the_buzzer(tab):
    lose(tab, [("right", "up-left"), ("left", "down-right"),
               ("down", "up-left"), ("left", "down-right")])


def cause_the_fanfare(tab):
    win(tab)
    watch_to_the_end(tab)


def turn_off_here(tab):
    tab.click(SOUND)


def turn_off_in_another_tab(tab):
    """The page hears of what a frame saves just as it does of what another tab saves."""
    tab.run("""document.body.appendChild(document.createElement("iframe"))
                 .contentWindow.localStorage.setItem("sound", "false")""")


def turn_it_off_during_each_long_sound(tab):
    for cause in [cause_the_whistle, cause_the_buzzer, cause_the_fanfare]:
        for turn_off in [turn_off_in_another_tab, turn_off_here]:
            tab.visit("/?play=1")
            cause(tab)
            turn_off(tab)
            tab.wait_until(f"{SOUND}.ariaPressed == 'false'")
            let_the_audio_run(tab, 0.1)
            assert not tab.run("ears.isLoud()"), (cause.__name__, turn_off.__name__)
            tab.click(SOUND)


with open_tab() as tab:
    turn_it_off_and_on_between_films(tab)
    turn_it_off_during_each_long_sound(tab)
