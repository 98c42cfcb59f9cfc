#!/usr/bin/env python3
"""Checks in Chromium that lettering is whole, at font sizes and in fonts that a page test can't set."""
from support.chromium import open_tab

# The style sheet's own, what's left without a condensed font, and the widest of the usual fallbacks.
FONTS = ["", "sans-serif", "'DejaVu Sans', Verdana, sans-serif"]

# The boxes of an element's lines of text, and whether the window or anything round it cuts one short.
MEASURE = """
window.linesOf = element => {
  const range = document.createRange()
  range.selectNodeContents(element)
  return [...range.getClientRects()]
}
window.isCut = element => {
  const frames = [{ left: 0, right: document.documentElement.clientWidth }]
  for (let it = element; it != document.body; it = it.parentElement)
    if (getComputedStyle(it).overflowX != "visible") frames.push(it.getBoundingClientRect())
  return linesOf(element).some(line =>
    frames.some(frame => line.left < frame.left - 0.5 || line.right > frame.right + 0.5))
}
"""


def set_device(tab, width, height, size, font):
    tab.become_phone(width, height)
    tab.send("Page.setFontSizes", fontSizes={"standard": size})
    tab.run(f"""document.documentElement.style.setProperty("--font-heading", "{font}")""")
    tab.wait_until(f"getComputedStyle(document.documentElement).fontSize == '{size}px'")


def check_masthead(tab, width, size, case):
    assert tab.text("h1") == "LOOK LEFT, PASS RIGHT", case
    assert not tab.run("isCut(document.querySelector('h1'))"), ("The title is cut off", case)
    lines = tab.run("linesOf(document.querySelector('h1')).map(it => it.toJSON())")
    bar = tab.run("document.querySelector('.masthead').getBoundingClientRect().toJSON()")
    for line in lines:
        # A line's box is taller than its capitals.
        spare = line["height"] / 5
        assert bar["top"] <= line["top"] + spare and line["bottom"] - spare <= bar["bottom"], case
    for label in ["Playbook", "How to play", "Sound"]:
        box = tab.run(f"button('{label}').getBoundingClientRect().toJSON()")
        assert max(line["right"] for line in lines) <= box["left"] and box["right"] <= width, case
        assert min(box["width"], box["height"]) >= 2.7 * size, (label, box, case)
    assert tab.run("document.documentElement.scrollWidth") <= width, ("It scrolls sideways", case)


def show_the_title_whole_on_a_phone(tab):
    tab.visit("/?play=7")
    for case in [(width, 553, size, font)
                 for width in [360, 320, 412] for size in [16, 20] for font in FONTS[:2]]:
        set_device(tab, *case)
        check_masthead(tab, case[0], case[2], case)


with open_tab() as tab:
    tab.add_to_each_page(MEASURE)
    show_the_title_whole_on_a_phone(tab)
