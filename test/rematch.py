#!/usr/bin/env python3
"""Scores on plays that give the solver a lot to do, and follows hints through their rematches.

A rematch is solved as the winning pass lands, so this prints how long the film stalls there.
"""
from support.chromium import open_tab
from support.drawings import HEAVIEST

HAS_REMATCH = {**dict.fromkeys(HEAVIEST, True), "hard-42": True, "hard-2": False}

STALLS = """
window.stalls = []
new PerformanceObserver(list => stalls.push(...list.getEntries().map(it => it.duration)))
  .observe({ type: "longtask" })
"""


def score_by_hints(tab):
    """Returns the longest stall from the last throw on, in milliseconds, or 0 if it's under 50."""
    while not tab.text(".result"):
        tab.press_buttons("Hint", "Hint")
        throw = tab.text(".coach").removesuffix(".").split(" pass ")[1]
        tab.run("new Promise(done => setTimeout(done, 100))")
        tab.run("stalls.length = 0")
        tab.press_buttons(f"Pass {throw}")
        tab.wait_until("document.querySelector('.result') || !button('Hint').disabled")
    assert "Made par" in tab.text(".result")
    tab.run("new Promise(done => setTimeout(done, 100))")
    return tab.run("Math.max(0, ...stalls)")


with open_tab() as tab:
    tab.add_to_each_page(STALLS)
    for spelling, has_rematch in HAS_REMATCH.items():
        tab.visit(f"/?play={spelling}")
        print(f"{spelling} stalled for {score_by_hints(tab) or 'under 50'} ms")
        assert ("Rematch" in tab.text(".result")) == has_rematch, spelling
        if has_rematch:
            tab.click("button('Rematch')")
            tab.wait_until("document.querySelector('.pads')")
            assert tab.run("location.search") == f"?play=rematch-{spelling}"
            score_by_hints(tab)
