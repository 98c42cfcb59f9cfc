import ../playbook { Chapter, entry }

pub const chapter = Chapter {
  title: "Rookie League",
  entries: [
    entry(
      "Look Left, Pass Right",
      "A defender is in the lane. Look up-left to draw him out of it, then throw up-right to the shooter with the star.",
      """
        .. .. .. .. .. .. .. .. ..
        .. .. .. .. .. .. .. .. ..
        .. .. Xr .. .. .. .. Sr ..
        .. .. Or .. .. .. .. .. ..
        .. .. .. .. .. Xr .. .. ..
        .. .. .. .. Br .. .. .. ..
        .. .. .. .. .. .. .. .. ..
        """,
    ),
    entry(
      "Friendly Fire",
      "Your shooter will follow your eyes too. Throw to where he's going to be.",
      """
        .. .. .. .. .. .. .. .. ..
        .. .. .. .. .. .. .. .. ..
        .. .. .. .. .. .. .. Xr ..
        .. .. .. .. .. Sr .. .. ..
        .. .. .. Xr .. .. .. .. ..
        .. .. Br .. .. .. .. .. ..
        .. .. .. .. .. .. .. .. ..
        """,
    ),
    entry(
      "Behind the Screen",
      "A player who's hidden behind another sees nothing, so he stays where he is.",
      """
        .. .. .. .. .. .. .. .. ..
        .. .. .. .. .. .. .. .. ..
        .. .. Xr .. .. .. .. .. ..
        .. .. Sr .. .. Xr .. Br ..
        .. .. .. .. .. .. .. .. ..
        .. .. .. .. .. .. .. .. ..
        .. .. .. .. .. .. .. .. ..
        """,
    ),
    entry(
      "Swing It",
      "One pass won't do it. Find a teammate with a better angle.",
      """
        .. .. .. .. .. .. .. .. ..
        .. .. .. Xr .. .. .. .. ..
        .. .. .. .. Or .. .. .. ..
        .. .. .. .. .. .. .. .. ..
        .. .. .. Sr Xr .. .. .. ..
        .. .. .. .. .. .. .. Br ..
        .. .. .. .. .. .. .. .. ..
        """,
    ),
    entry(
      "Around the Horn",
      "To make par, everybody has to touch the ball.",
      """
        .. .. .. .. .. .. .. .. ..
        .. .. .. .. .. .. .. .. ..
        .. .. .. .. .. .. .. .. ..
        .. .. Xr Or .. Or Xr .. ..
        .. Sr .. Xr .. .. .. .. ..
        .. .. .. .. .. .. Br .. ..
        .. .. .. .. .. .. .. .. ..
        """,
    ),
    entry(
      "Give It Back",
      "The shooter may catch the ball while he's guarded, and pass it on.",
      """
        .. .. .. .. .. .. .. .. ..
        .. .. .. Sr .. .. .. .. ..
        .. .. .. Xr .. .. .. .. ..
        .. .. .. .. .. .. .. .. ..
        .. .. .. .. .. .. .. Xr ..
        .. Or .. .. .. .. Br .. ..
        .. Xr .. .. .. .. .. .. ..
        """,
    ),
  ],
}
