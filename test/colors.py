#!/usr/bin/env python3
"""Checks in Chromium that the built site paints each figure in his team's and his habit's colors.

The help speaks of "the blue team", "no red beside him", "a green headband" and "graybeards". Those
colors come from the style sheets, which a page test can't read back.
"""
import colorsys, re
from support.chromium import open_tab

# This play has every role and every habit.
PLAY = "hard-42"

# Each figure's label, and the fill of each of his parts that shows.
FIGURES = """[...document.querySelectorAll("#court .figure")].map(figure => [
  figure.getAttribute("aria-label"),
  ["jersey", "emblem", "headband", "beard"].map(name => figure.querySelector("." + name))
    .map(part => part?.checkVisibility({ opacityProperty: true, visibilityProperty: true })
      ? getComputedStyle(part).fill : "none"),
])"""


def color_name(fill):
    """What a person would call a color, so that a shade can be changed without changing this."""
    rgb = re.fullmatch(r"rgb\((\d+), (\d+), (\d+)\)", fill)
    if not rgb:
        return fill
    hue, saturation, value = colorsys.rgb_to_hsv(*(int(part) / 255 for part in rgb.groups()))
    if value < 0.5:
        return "dark"
    if saturation < 0.2:
        return "gray"
    hues = {"red": 0, "orange": 25, "yellow": 55, "green": 130, "blue": 220, "purple": 290}
    return min(hues, key=lambda name: abs((hues[name] - hue * 360 + 180) % 360 - 180))


with open_tab() as tab:
    tab.visit(f"/?play={PLAY}")
    tab.wait_until("document.querySelectorAll('#court .figure').length == 10")
    for label, fills in tab.run(FIGURES):
        habit, role = label.split()[:2]
        expected = [
            "red" if role == "defender" else "blue",
            "yellow" if role == "shooter" else "none",
            "green" if habit == "sophomore" else "none",
            "gray" if habit == "veteran" else "none",
        ]
        painted = [color_name(fill) for fill in fills]
        assert painted == expected, (f"The {label} has a jersey, emblem, headband and beard of "
                                     f"{painted}, and not {expected}.")
