#!/usr/bin/env python3
"""Checks in Chromium that a press starts the audio, or wakes it. A page test can't hear."""
from support.chromium import Tab
from support.listening import (RUN_IT_BACK, SOUND, let_the_audio_run, listen_afresh, open_tab,
                               watch_to_the_end, win)

PAD = "button('Pass up-right')"
SHOOTER = "document.querySelector('#court [aria-label=\"rookie shooter on H3\"]')"

# Every way to throw a pass or run the play back, with the event that it's made during.
THROWS = [
    (Tab.click, SHOOTER, "pointerup"),
    (Tab.tap, SHOOTER, "pointerup"),
    (Tab.click, PAD, "click"),
    (Tab.tap, PAD, "click"),
    (Tab.press_enter_on, PAD, "click"),
    (lambda tab, place: tab.press(place, "o"), "KeyO", "keydown"),
]
REPLAYS = [(press, RUN_IT_BACK, "click") for press in [Tab.click, Tab.tap, Tab.press_enter_on]]


def expect_to_be_heard(tab, press, target, event):
    listen_afresh(tab)
    press(tab, target)
    tab.wait_until("ears.notes > 0 && ears.wasLoud")
    assert set(tab.run("ears.tries")) == {event}, (press, target, tab.run("ears.tries"))


def start_and_wake_by_every_press(tab):
    for throw in THROWS:
        tab.visit("/?play=1")
        for pause in ["", "ears.context.suspend()"]:
            tab.click("button('Restart')")
            tab.run(pause)
            tab.click("button('Look up-left')")
            expect_to_be_heard(tab, *throw)

    tab.wait_until(RUN_IT_BACK)
    for replay in REPLAYS:
        for pause in ["ears.context.suspend()", "ears.context.close()"]:
            tab.run(pause)
            expect_to_be_heard(tab, *replay)


def hear_the_rest_of_a_film_that_began_with_the_sound_off(tab):
    tab.visit("/?play=1")
    tab.click(SOUND)
    win(tab)
    expect_to_be_heard(tab, Tab.click, SOUND, "click")


def go_on_in_silence_when_refused_and_try_again(tab):
    for refusal in ["throw", "reject", "never answer"]:
        tab.visit("/?play=1")
        tab.run(f"ears.refusal = '{refusal}'")
        win(tab)
        watch_to_the_end(tab)
        assert tab.text(".result .earned") == "Scored Made par No hints", refusal
        assert tab.text("[role=alert]") == "", tab.text("[role=alert]")

        # A note that's played to a sleeping audio would blurt out when it woke.
        assert tab.run("ears.notes") == 0, refusal
        tab.run("ears.refusal = null")
        expect_to_be_heard(tab, *REPLAYS[0])


def leave_unfinished_a_sound_that_was_paused(tab):
    tab.visit("/?play=1")
    win(tab)
    watch_to_the_end(tab)
    tab.run("ears.context.suspend()")
    listen_afresh(tab)
    tab.click(RUN_IT_BACK)
    let_the_audio_run(tab, 0.1)
    assert tab.run("ears.notes > 0 || !ears.isLoud()"), "The last film's fanfare went on."


def hear_a_replay_after_the_browser_pauses_the_sound(tab):
    tab.visit("/?play=1")
    win(tab)
    started_in = set(tab.run("ears.tries"))
    watch_to_the_end(tab)
    tab.wait_until("!ears.isLoud()")
    tab.run("ears.context.suspend()")
    listen_afresh(tab)

    tab.click(RUN_IT_BACK)
    watch_to_the_end(tab)
    assert tab.run("ears.context.state") == "running", "The audio is still asleep."
    assert tab.run("ears.notes > 0 && ears.wasLoud"), "The replay wasn't heard."
    assert started_in == {"click"}, started_in


with open_tab() as tab:
    start_and_wake_by_every_press(tab)
    hear_the_rest_of_a_film_that_began_with_the_sound_off(tab)
    go_on_in_silence_when_refused_and_try_again(tab)
    leave_unfinished_a_sound_that_was_paused(tab)
    hear_a_replay_after_the_browser_pauses_the_sound(tab)
