#!/usr/bin/env python3
"""Scores on plays that give the solver a lot to do, and follows hints through their rematches.

A rematch is solved as the winning pass lands, so this prints how long the film stalls there.
"""
from support.chromium import open_tab

HAS_REMATCH = {
    "own-A1tr-B1tv-C1dr-D1dv-A2tv-B2tv-C2sv-A3dr-A4ds-B4dv-A1": True,
    "own-A1tv-B1tv-C1dv-A2tv-B2tv-C2dv-A3dv-B3dv-G6sr-G7dr-A1": True,
    "hard-42": True,
    "hard-2": False,
}

STALLS = """
window.stalls = []
new PerformanceObserver(list => stalls.push(...list.getEntries().map(it => it.duration)))
  .observe({ type: "longtask" })
"""


def score_by_hints(tab):
    """Returns the longest stall from the last throw on, in milliseconds, or 0 if it's under 50."""
    while not tab.text(".result"):
        for _ in range(2):
            tab.run("button('Hint').click()")
        throw = tab.text(".coach").removesuffix(".").split(" pass ")[1]
        tab.run("new Promise(done => setTimeout(done, 100))")
        tab.run(f"stalls.length = 0; button('Pass {throw}').click()")
        tab.wait_until("document.querySelector('.result') || !button('Hint').disabled")
    assert "Made par" in tab.text(".result")
    tab.run("new Promise(done => setTimeout(done, 100))")
    return tab.run("Math.max(0, ...stalls)")


with open_tab() as tab:
    tab.add_to_each_page(STALLS)
    for link, has_rematch in HAS_REMATCH.items():
        tab.visit(f"/?play={link}")
        print(f"{link} stalled for {score_by_hints(tab) or 'under 50'} ms")
        assert ("Rematch" in tab.text(".result")) == has_rematch, link
        if has_rematch:
            tab.click("button('Rematch')")
            tab.wait_until("document.querySelector('.pads')")
            assert tab.run("location.search") == f"?play=rematch-{link}"
            score_by_hints(tab)
