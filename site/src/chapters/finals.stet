import ../playbook { Chapter, entry }

pub const chapter = Chapter {
  title: "The Finals",
  entries: [
    entry(
      "Game One",
      "Five on five. Start by asking who can be reached at all.",
      """
        .. .. .. .. .. .. .. .. ..
        .. Or Xv Xr Os .. .. .. ..
        .. .. .. .. .. .. .. .. ..
        .. Br .. .. .. .. .. .. ..
        Xs .. .. .. .. .. .. .. ..
        .. .. .. .. Sr .. .. .. ..
        .. .. .. .. Xs .. Xv Os ..
        """,
    ),
    entry(
      "Weak Side",
      "Work the ball across the floor, away from the crowd.",
      """
        .. .. .. .. .. .. Xs .. ..
        .. Xs .. .. .. .. .. Sr ..
        Or .. .. .. .. .. .. .. ..
        .. Xr Bs .. .. .. Xs .. ..
        .. .. .. .. .. Ov .. .. ..
        .. .. .. .. .. .. .. .. Xr
        .. .. .. .. .. .. .. Ov ..
        """,
    ),
    entry(
      "Hot Potato",
      "Let the shooter touch it early, and then take it back.",
      """
        .. .. .. .. .. .. .. .. ..
        .. .. .. Or .. .. .. .. ..
        .. .. .. Xs .. Os .. .. ..
        .. .. Xv .. Xs Xv .. .. ..
        .. Ss .. .. Bs .. .. .. ..
        .. .. .. .. .. .. .. Xs ..
        .. .. .. .. .. .. .. .. Os
        """,
    ),
    entry(
      "Elevator Doors",
      "On the last pass, keep the shooter hidden behind somebody.",
      """
        Xr .. .. .. .. .. Xs .. ..
        .. Sr .. .. .. .. Or .. ..
        .. .. .. .. Ov .. .. .. ..
        .. .. .. .. .. Xs .. .. ..
        .. .. .. .. .. .. .. .. ..
        .. .. .. .. Xr Xv Bv .. ..
        .. .. .. Os .. .. .. .. ..
        """,
    ),
    entry(
      "Beautiful Game",
      "All five of you touch the ball.",
      """
        .. .. Or .. Or Xv .. .. Xs
        .. .. Xr Xs .. .. .. Sr ..
        .. .. Or .. .. .. .. .. ..
        .. .. .. .. .. .. .. .. ..
        .. .. .. .. .. .. .. .. ..
        .. .. .. .. .. .. .. Bs ..
        .. .. .. .. .. .. Xv .. ..
        """,
    ),
    entry(
      "Game Seven",
      "Four passes, and just one way through.",
      """
        Xv Os .. .. .. .. .. .. ..
        .. .. .. .. .. .. .. .. ..
        .. .. .. .. .. .. .. .. ..
        .. Bv Xs .. .. .. .. Xv Or
        .. .. .. .. .. .. .. .. ..
        .. .. .. .. .. .. Ss Xs ..
        .. .. .. .. .. .. .. Xs Os
        """,
    ),
  ],
}
