import ../playbook { Chapter, entry }

pub const chapter = Chapter {
  title: "Fool Me Once",
  entries: [
    entry(
      "Quick Study",
      "A sophomore wears a green headband. He follows one glance, and then he's a veteran.",
      """
        .. .. .. .. .. Xr .. .. ..
        .. .. .. .. .. Or .. .. ..
        .. .. .. .. .. .. .. .. ..
        .. .. .. .. .. .. Br .. ..
        .. .. .. Ss .. .. .. .. ..
        .. .. .. Xs .. .. .. .. ..
        .. .. .. .. .. .. .. .. ..
        """,
    ),
    entry(
      "Fool Me Twice",
      "Keep track of who has already been fooled.",
      """
        .. .. .. .. .. .. .. .. ..
        .. .. .. .. .. .. .. .. ..
        .. .. .. .. .. .. .. .. ..
        .. Or Xs .. .. .. .. Br Xr
        .. .. .. .. Ss Xs .. .. ..
        .. .. .. .. .. .. .. .. ..
        .. .. .. .. .. .. .. .. ..
        """,
    ),
    entry(
      "Two-Man Game",
      "It only takes two of you, back and forth.",
      """
        Xs Or .. .. .. .. .. .. ..
        .. .. .. .. .. .. .. .. ..
        .. .. .. .. .. .. .. .. ..
        .. .. .. Xv .. .. .. Xv ..
        .. .. .. Ss .. .. .. Bs ..
        .. .. .. .. .. .. .. .. ..
        .. .. .. .. .. .. .. .. ..
        """,
    ),
    entry(
      "Blind Side",
      "Finish with a glance that your own shooter can't see.",
      """
        .. .. .. .. .. .. .. .. ..
        .. Sv Xv .. .. .. .. Xs ..
        .. .. .. .. .. .. Os .. ..
        .. .. .. .. .. .. Xr .. ..
        .. Xv Os .. .. .. .. Bs ..
        .. .. .. .. .. .. .. .. ..
        .. .. .. .. .. .. .. .. ..
        """,
    ),
    entry(
      "Corner to Corner",
      "Send the ball the long way around.",
      """
        .. .. Xv Os .. .. .. .. ..
        .. .. .. .. .. .. .. .. ..
        .. .. .. .. .. .. .. .. ..
        .. .. .. .. .. .. .. Bs ..
        .. .. .. .. .. .. .. .. ..
        Xs Ss .. .. .. .. .. .. ..
        .. .. .. .. .. Xv Ov .. ..
        """,
    ),
    entry(
      "Second Helping",
      "The shooter touches it first, and last.",
      """
        .. .. .. .. .. .. .. .. ..
        .. Xs .. .. .. .. .. .. ..
        .. Or .. .. .. .. .. Ss ..
        .. .. .. .. .. .. Xv .. ..
        Xr .. .. .. .. .. .. .. ..
        Or .. .. .. .. .. .. .. ..
        .. .. .. .. .. .. .. Bv Xr
        """,
    ),
  ],
}
