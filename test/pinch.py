#!/usr/bin/env python3
"""Checks in Chromium what fingers do on a zoomed page, since a page test's zoom ends with its pinch."""
import time
from support.chromium import open_tab

CHOOSE = "Choose where to look, on the court or on the pad."


def touch(tab, kind, *fingers):
    """Each finger is a place on the screen, in the page's pixels."""
    points = [{"id": number, "x": x, "y": y} for number, (x, y) in enumerate(fingers)]
    tab.send("Input.dispatchTouchEvent", type=kind, touchPoints=points)
    time.sleep(0.02)


def slide(tab, starts, ends):
    zoom = view(tab)["scale"]
    for count in range(1, len(starts) + 1):
        touch(tab, "touchStart", *starts[:count])
    for step in range(1, 11):
        # A finger's way across the glass doesn't change as the page under it is zoomed.
        ratio = zoom / view(tab)["scale"]
        touch(tab, "touchMove", *[[(a + (b - a) * step / 10) * ratio for a, b in zip(start, end)]
                                  for start, end in zip(starts, ends)])
    touch(tab, "touchEnd")
    time.sleep(0.4)


def view(tab):
    return tab.run("(({ scale, pageLeft, pageTop }) => ({ scale, pageLeft, pageTop }))(visualViewport)")


def square(tab, name, picture="#court"):
    return tab.run(f"""(floor => [
      floor.x + floor.width * {"ABCDEFGHI".index(name[0]) + 0.5} / 9 - visualViewport.offsetLeft,
      floor.y + floor.height * {int(name[1]) - 0.5} / 7 - visualViewport.offsetTop,
    ])(document.querySelector("{picture} rect[fill='url(#parquet)']").getBoundingClientRect())""")


def tap(tab, place):
    touch(tab, "touchStart", place)
    touch(tab, "touchEnd")
    time.sleep(0.4)


def pinch(tab, around, start, end):
    """The two fingers begin and end this far to either side. Chromium ignores a gap under 125."""
    x, y = around
    slide(tab, [(x - start, y), (x + start, y)], [(x - end, y), (x + end, y)])


def zoom_and_go_on_playing(tab):
    tab.visit("/?play=4")
    pinch(tab, square(tab, "G6"), 40, 100)
    assert tab.text(".coach") == CHOOSE, tab.text(".coach")
    zoomed = view(tab)
    assert zoomed["scale"] > 1.3, zoomed

    tap(tab, square(tab, "H7"))
    looking = "Looking down. Now pass in any other direction."
    assert tab.text(".coach") == looking, tab.text(".coach")
    pinch(tab, square(tab, "F5"), 85, 15)
    assert view(tab)["scale"] < 1.01, view(tab)
    assert tab.text(".coach") == looking and tab.text(".clock") == "4 passes left"
    tap(tab, square(tab, "E3"))
    tab.wait_until("document.querySelector('.play-by-play').textContent.includes('Caught on E3')")


def slide_one_finger_while_zoomed(tab):
    tab.visit("/?play=4")
    pinch(tab, square(tab, "G5"), 40, 100)
    zoomed = view(tab)
    slide(tab, [square(tab, "H7")], [square(tab, "H3")])
    assert tab.text(".coach").startswith("Looking up."), tab.text(".coach")
    assert view(tab) == zoomed and zoomed["scale"] > 1.3


def zoom_from_a_player_on_the_whiteboard(tab):
    tab.visit("/?play=4")
    tab.press_buttons("Playbook", "Draw up a play", "Copy this play")
    time.sleep(0.4)
    players = "[...document.querySelectorAll('.squares .taken')].map(it => it.ariaLabel)"
    before = tab.run(players)
    slide(tab, *[[square(tab, name, ".sketch") for name in names]
                 for names in [("D2", "E5"), ("A1", "I7")]])
    assert view(tab)["scale"] > 1.3 and tab.run(players) == before


def ask_about_a_play_while_zoomed(tab):
    """The page mustn't slide to show the question, or Remove could come under the finger."""
    tab.visit("/?play=own-H3sr-E6tr-E6")
    tab.press_buttons("Look down", "Pass up-right", "Playbook")
    the_bin = "document.querySelector('.drawn li > button')"
    tab.wait_until(the_bin)
    time.sleep(0.4)
    pinch(tab, (170, tab.middle_of(the_bin)["y"]), 40, 150)
    zoomed, at = view(tab), tab.middle_of(the_bin)
    left, top = tab.run("[visualViewport.offsetLeft, visualViewport.offsetTop]")
    for _ in range(3):
        tap(tab, (at["x"] - left, at["y"] - top))
        assert tab.run("document.activeElement.textContent") == "Keep"
    assert view(tab) == zoomed and zoomed["scale"] > 2
    remove = tab.middle_of("button('Remove')")
    tap(tab, (remove["x"] - left, remove["y"] - top))
    tab.wait_until(f"!{the_bin}")


with open_tab() as tab:
    tab.become_phone(375, 553)
    zoom_and_go_on_playing(tab)
    slide_one_finger_while_zoomed(tab)
    zoom_from_a_player_on_the_whiteboard(tab)
    ask_about_a_play_while_zoomed(tab)
