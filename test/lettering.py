#!/usr/bin/env python3
"""Checks in Chromium that lettering is whole, at font sizes and in fonts that a page test can't set."""
from support.chromium import open_tab

# The style sheet's own, what's left without a condensed font, and the widest of the usual fallbacks.
FONTS = ["", "sans-serif", "'DejaVu Sans', Verdana, sans-serif"]

# The boxes of an element's lines of text, and whether the window or anything round it cuts one short.
MEASURE = """
window.linesOf = element => {
  const range = document.createRange()
  range.selectNodeContents(element)
  return [...range.getClientRects()]
}
window.isCut = element => {
  const frames = [{ left: 0, right: document.documentElement.clientWidth }]
  for (let it = element; it != document.body; it = it.parentElement)
    if (getComputedStyle(it).overflowX != "visible") frames.push(it.getBoundingClientRect())
  return linesOf(element).some(line =>
    frames.some(frame => line.left < frame.left - 0.5 || line.right > frame.right + 0.5))
}
"""


def set_device(tab, width, height, size, font):
    tab.become_phone(width, height)
    tab.send("Page.setFontSizes", fontSizes={"standard": size})
    tab.run(f"""document.documentElement.style.setProperty("--font-heading", "{font}")""")
    tab.wait_until(f"""getComputedStyle(document.documentElement).fontSize == '{size}px'
      && document.documentElement.clientWidth == {width}""")


def check_masthead(tab, case):
    width, _, size, _ = case
    assert tab.text("h1") == "LOOK LEFT, PASS RIGHT", case
    assert not tab.run("isCut(document.querySelector('h1'))"), ("The title is cut off", case)
    lines = tab.run("linesOf(document.querySelector('h1')).map(it => it.toJSON())")
    bar = tab.run("document.querySelector('.masthead').getBoundingClientRect().toJSON()")
    for line in lines:
        # A line's box is taller than its capitals.
        spare = line["height"] / 5
        assert bar["top"] <= line["top"] + spare and line["bottom"] - spare <= bar["bottom"], case
    for label in ["Playbook", "How to play", "Sound"]:
        box = tab.run(f"button('{label}').getBoundingClientRect().toJSON()")
        assert max(line["right"] for line in lines) <= box["left"] and box["right"] <= width, case
        assert min(box["width"], box["height"]) >= 2.7 * size, (label, box, case)
    assert tab.run("document.documentElement.scrollWidth") <= width, ("It scrolls sideways", case)


# Each screen is a play, the buttons to press in it, and something that then shows.
SCREENS = [
    ("7", [], "h1"),
    ("7", ["Look right", "Pass up-right"], ".celebrating .banner"),
    ("1", ["Look left", "Pass up-right"], ".banner"),
    ("1", ["Look down-right", "Pass down"], ".banner"),
    ("own-A1sr-B1tr-E1tr-E1", ["Look right", "Pass left", "Look left", "Pass right"] * 2, ".banner"),
    ("7", ["Playbook"], "dialog"),
    ("7", ["How to play"], "dialog"),
    ("7", ["Playbook", "Draw up a play"], ".whiteboard"),
]

# These straddle the changes of layout at both font sizes. A short window narrows the masthead.
WINDOWS = [(width, 553)
           for width in [320, 344, 360, 375, 412, 480, 544, 545, 640, 681, 800, 801, 1001]]
WINDOWS += [(568, 270), (801, 260), (1001, 260), (1280, 800)]
DEVICES = [(*window, size, font) for size in [16, 18, 20] for font in FONTS for window in WINDOWS]

# A title that's there only for a screen reader isn't counted.
CUT_LETTERING = """[...document.querySelectorAll("h1, h2, h3, legend, .banner, .turnover p")]
  .filter(it => it.matches(".banner") || it.checkVisibility({ opacityProperty: true }))
  .filter(isCut).map(it => it.textContent)"""

SCROLLS_SIDEWAYS = "[...document.querySelectorAll('html, dialog')].some(it => it.scrollWidth > it.clientWidth)"


def show_all_lettering_whole(tab):
    faults = {}
    for play, labels, shown in SCREENS:
        tab.visit(f"/?play={play}")
        for label in labels:
            tab.wait_until(f"button('{label}') && document.querySelector('.aiming')")
            tab.press_buttons(label)
        tab.wait_until(f"document.querySelector('{shown}')")
        for case in DEVICES:
            set_device(tab, *case)
            for words in tab.run(CUT_LETTERING):
                faults.setdefault(f"{words} is cut off", case)
            if tab.run(SCROLLS_SIDEWAYS):
                faults.setdefault(f"It scrolls sideways, with {shown}", case)
    assert not faults, faults


def keep_the_title_clear_of_its_buttons(tab):
    tab.visit("/?play=7")
    for case in DEVICES:
        set_device(tab, *case)
        check_masthead(tab, case)


with open_tab() as tab:
    tab.add_to_each_page(MEASURE)

    # Then a banner has landed as soon as it shows.
    tab.send("Emulation.setEmulatedMedia",
             features=[{"name": "prefers-reduced-motion", "value": "reduce"}])
    show_all_lettering_whole(tab)
    keep_the_title_clear_of_its_buttons(tab)
