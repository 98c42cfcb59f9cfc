#!/usr/bin/env python3
"""Checks in Chromium that the keys go by their place.

A page test can only press a key that types what it does on a QWERTY keyboard.
"""
from support.chromium import open_tab

PLACES = """
    Backquote Digit1 Digit2 Digit3 Digit4 Digit5 Digit6 Digit7 Digit8 Digit9 Digit0 Minus Equal
    KeyQ KeyW KeyE KeyR KeyT KeyY KeyU KeyI KeyO KeyP BracketLeft BracketRight
    KeyA KeyS KeyD KeyF KeyG KeyH KeyJ KeyK KeyL Semicolon Quote
    KeyZ KeyX KeyC KeyV KeyB KeyN KeyM Comma Period Slash
    NumpadDecimal
""".split()

# What each keyboard types at those places, row by row.
KEYBOARDS = {
    "QWERTY":    "`1234567890-=  qwertyuiop[]  asdfghjkl;'  zxcvbnm,./  .",
    "Caps Lock": "`1234567890-=  QWERTYUIOP[]  ASDFGHJKL;'  ZXCVBNM,./  .",
    "French":    "²&é\"'(-è_çà)=  azertyuiop^$  qsdfghjklmù  wxcvbn,;:!  .",
    "German":    "^1234567890ß´  qwertzuiopü+  asdfghjklöä  yxcvbnm,.-  ,",
    "Russian":   "ё1234567890-=  йцукенгшщзхъ  фывапролджэ  ячсмитьбю.  ,",
    "Dvorak":    "`1234567890[]  ',.pyfgcrl/=  aoeuidhtns-  ;qjkxbmwvz  .",
}

# The button that each place stands for. Any other place does nothing.
BUTTONS = {
    "KeyQ": "Look up-left",   "KeyW": "Look up",    "KeyE": "Look up-right",
    "KeyA": "Look left",                            "KeyD": "Look right",
    "KeyZ": "Look down-left", "KeyX": "Look down",  "KeyC": "Look down-right",

    "KeyU": "Pass up-left",   "KeyI": "Pass up",    "KeyO": "Pass up-right",
    "KeyJ": "Pass left",                            "KeyL": "Pass right",
    "KeyM": "Pass down-left", "Comma": "Pass down", "Period": "Pass down-right",

    "KeyR": "Restart", "KeyH": "Hint",
}

ALT, CTRL, META, SHIFT = 1, 2, 4, 8


def keys_of(keyboard):
    return zip(PLACES, KEYBOARDS[keyboard].replace(" ", ""), strict=True)


def effect_of(tab, step):
    """What the page says after a step, both before a look and after one."""
    said = []
    for before in [["Restart"], ["Restart", "Look up"]]:
        tab.press_buttons(*before)
        step()
        said.append(tab.text(".coach, .play-by-play"))
    return said


def press_every_key_of_every_keyboard(tab):
    tab.visit("/?play=3")
    effects = {place: effect_of(tab, lambda: tab.press_buttons(label)) for place, label in BUTTONS.items()}
    nothing = effect_of(tab, lambda: None)
    assert len({tuple(effect) for effect in [nothing, *effects.values()]}) == len(BUTTONS) + 1

    def expect(effect, place, typed, **more):
        found = effect_of(tab, lambda: tab.press(place, typed, **more))
        assert found == effect, f"{typed} at {place!r} {more} gave {found}, and not {effect}"

    for keyboard in KEYBOARDS:
        for place, typed in keys_of(keyboard):
            expect(effects.get(place, nothing), place, typed)

    # A key whose place the browser doesn't give goes by its letter.
    for place, typed in keys_of("QWERTY"):
        if place != "NumpadDecimal":
            expect(effects.get(place, nothing), "", typed)

    for place, typed in keys_of("Dvorak"):
        if place in BUTTONS:
            expect(effects[place], place, "Dead")
            expect(nothing, place, typed, autoRepeat=True)
            for held in [ALT, CTRL, META, SHIFT]:
                expect(nothing, place, typed, modifiers=held)


def undo_one_pass_and_restart_them_all(tab):
    tab.visit("/?play=1")

    # Colemak has a second Backspace, at Caps Lock's place.
    for place, typed, left in [("KeyR", "p", 4), ("Backspace", "Backspace", 3),
                               ("CapsLock", "Backspace", 3)]:
        for look, throw in [("right", "up-left"), ("left", "down-right")]:
            tab.press_buttons(f"Look {look}", f"Pass {throw}")
            tab.wait_until("document.querySelector('.stage.aiming')")
        tab.press(place, typed)
        assert tab.text(".clock") == f"{left} passes left", (place, tab.text(".clock"))
        tab.press_buttons("Restart")


def win_on_a_french_keyboard(tab):
    tab.visit("/?play=1")
    tab.press("KeyW", "z")
    assert tab.text(".coach").startswith("Looking up."), tab.text(".coach")
    tab.press("KeyQ", "a")
    assert tab.text(".coach").startswith("Looking up-left."), tab.text(".coach")
    tab.press("KeyO", "o")
    expect_three_stars(tab)


def score_on_a_dvorak_keyboard_without_a_restart_or_a_hint(tab):
    tab.visit("/?play=1")
    tab.press("KeyQ", "'")
    tab.press("KeyO", "r")
    expect_three_stars(tab)

    tab.press("KeyR", "p")
    tab.press("KeyQ", "'")
    tab.press("KeyJ", "h")
    assert tab.text(".play-by-play li:has(span)").startswith("Look ↖ Pass ←")

    tab.press("KeyR", "p")
    tab.press("KeyQ", "'")
    tab.press("KeyO", "r")
    expect_three_stars(tab)


def look_and_ask_on_german_and_russian_keyboards(tab):
    tab.visit("/?play=2")
    tab.press("KeyZ", "y")
    assert tab.text(".coach").startswith("Looking down-left."), tab.text(".coach")
    tab.press("KeyW", "ц")
    assert tab.text(".coach").startswith("Looking up."), tab.text(".coach")
    tab.press("KeyH", "р")
    assert tab.text(".coach").startswith("Keep looking up, and pass"), tab.text(".coach")


def expect_three_stars(tab):
    tab.wait_until("document.querySelector('.result')")
    assert tab.text(".play-by-play li:has(span)") == "Look ↖ Pass ↗ Shooter open on H3"
    assert tab.text(".result .earned") == "Scored Made par No hints"


with open_tab() as tab:
    press_every_key_of_every_keyboard(tab)
    undo_one_pass_and_restart_them_all(tab)
    win_on_a_french_keyboard(tab)
    score_on_a_dvorak_keyboard_without_a_restart_or_a_hint(tab)
    look_and_ask_on_german_and_russian_keyboards(tab)
