"""The drawings that the scripts share."""

# A search for the drawings that give the solver most to do found these. Each has its verdict.
HEAVIEST = {
    "own-A1tr-B1tv-C1dr-D1dv-A2tv-B2tv-C2sv-A3dr-A4ds-B4dv-A1": "Par 4, with 117 ways to make it.",
    "own-A1tv-B1tv-C1dv-A2tv-B2tv-C2dv-A3dv-B3dv-G6sr-G7dr-A1": "Par 4, with 14 ways to make it.",
}
