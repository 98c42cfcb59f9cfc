#!/usr/bin/env python3
"""Checks in Chromium that buttons can be read. Their colors come from the style sheets."""
from support.chromium import open_tab

# WCAG's contrast ratio of an element's text, against all the backgrounds under it.
MEASURE = """
window.contrastOf = element => {
  document.getAnimations().filter(it => it instanceof CSSTransition).forEach(it => it.finish())
  const pen = new OffscreenCanvas(1, 1).getContext("2d")
  const paint = color => {
    pen.fillStyle = color
    pen.fillRect(0, 0, 1, 1)
    const [red, green, blue] = [...pen.getImageData(0, 0, 1, 1).data].map(it => it / 255)
      .map(it => it <= 0.04045 ? it / 12.92 : ((it + 0.055) / 1.055) ** 2.4)
    return 0.2126 * red + 0.7152 * green + 0.0722 * blue + 0.05
  }
  const layers = it => it ? [...layers(it.parentElement), getComputedStyle(it).backgroundColor] : []
  const back = layers(element).map(paint).at(-1), front = paint(getComputedStyle(element).color)
  return Math.max(back, front) / Math.min(back, front)
}
"""

FILL_STORAGE = """
for (let size = 2 ** 22, key = 0; size >= 1; key++)
  try { localStorage.setItem(key, "x".repeat(size)) } catch { size /= 2 }
"""

SCORE = ["Look right", "Pass up-right"]


def show(tab, mode, play, labels):
    tab.send("Emulation.setEmulatedMedia", features=[{"name": "prefers-color-scheme", "value": mode}])
    tab.visit(f"/?play={play}")
    for label in labels:
        tab.wait_until(f"button('{label}')")
        tab.press_buttons(label)
    tab.wait_until("button('Dismiss')")


def read_and_dismiss_a_failed_save(tab):
    tab.become_phone(375, 553)
    for mode in ["light", "dark"]:
        for labels in [["Playbook", "Draw up a play", "Shooter"],
                       SCORE, SCORE + ["Playbook"], SCORE + ["How to play"]]:
            show(tab, mode, 7, labels)
            assert "Your changes couldn't be saved on this device." in tab.text("#notices")
            contrast = tab.run("contrastOf(button('Dismiss'))")
            assert contrast >= 4.5, (mode, labels, contrast)
            tab.tap("button('Dismiss')")
            tab.wait_until("!button('Dismiss')")


# Each screen is a play and the buttons to press in it. All of them try to save, so the notice shows.
SCREENS = [
    (7, ["Hint"]),
    (7, SCORE),
    (1, ["Hint", "Look left", "Pass up-right"]),
    (7, SCORE + ["Playbook"]),
    (7, SCORE + ["How to play"]),
    (7, ["Playbook", "Draw up a play", "Copy this play"]),
    ("own-H3sr-E6tr-E6", ["Hint", "Look down", "Pass up-right", "Playbook",
                          "Remove the play with rookie shooter on H3, rookie teammate on E6 with the ball"]),
]

# Those that can be pressed, and show words or an icon.
BUTTONS = """[...([...document.querySelectorAll("dialog")].at(-1) ?? document).querySelectorAll("button")]
  .filter(it => it.hasChildNodes() && !it.matches(":disabled, [aria-disabled=true], .unavailable"))"""


def read_every_button(tab):
    faults = {}
    for mode in ["light", "dark"]:
        for play, labels in SCREENS:
            show(tab, mode, play, labels)
            tab.wait_until("!document.querySelector('.play-by-play').textContent.includes('…')")
            names = tab.run(f"(window.found = {BUTTONS}).map(it => it.ariaLabel ?? it.textContent)")
            assert "Dismiss" in names and len(names) > 1, names
            for number, name in enumerate(names):
                for pointer in [{"x": 0, "y": 0}, tab.middle_of(f"found[{number}]")]:
                    tab.send("Input.dispatchMouseEvent", type="mouseMoved", **pointer)
                    contrast = tab.run(f"contrastOf(found[{number}])")
                    if contrast < 4.5:
                        faults[f"{name}, after {labels[-1]}"] = round(contrast, 1)
    assert not faults, faults


with open_tab() as tab:
    tab.add_to_each_page(MEASURE)
    tab.visit("/")
    tab.run(FILL_STORAGE)
    read_every_button(tab)
    read_and_dismiss_a_failed_save(tab)
