import ../playbook { Chapter, entry }

pub const chapter = Chapter {
  title: "Old Heads",
  entries: [
    entry(
      "Seen It All",
      "The graybeards are veterans. They remember the last trick, and step away from your glance.",
      """
        .. .. .. .. .. .. .. .. ..
        .. .. .. .. .. .. Xr .. ..
        .. .. .. .. .. .. Sv .. ..
        .. .. .. .. .. .. .. .. ..
        .. .. .. .. .. .. .. .. ..
        .. .. .. .. .. .. .. .. ..
        .. Bv Xv .. .. .. .. .. ..
        """,
    ),
    entry(
      "Reverse Psychology",
      "To send a veteran one way, look the other.",
      """
        .. .. .. .. .. .. .. .. ..
        .. .. .. .. .. .. Xv Or ..
        .. .. .. .. .. .. .. .. ..
        .. Xv Sv .. .. .. .. .. ..
        .. .. .. .. .. .. .. .. ..
        .. .. .. .. .. .. .. .. ..
        .. Bv .. .. .. .. .. .. ..
        """,
    ),
    entry(
      "Collision Course",
      "When two players go for the same square, neither of them gets it.",
      """
        .. .. .. .. .. .. .. .. ..
        .. .. .. .. .. .. .. .. ..
        .. .. .. .. .. .. .. .. ..
        .. Xv Sr .. .. .. Br .. ..
        .. .. .. .. .. .. Xv .. ..
        .. .. .. .. .. .. .. .. ..
        .. .. .. .. Or Xr .. .. ..
        """,
    ),
    entry(
      "The Extra Defender",
      "Nobody steps off the court, so the edge can hold a player still.",
      """
        .. .. .. .. .. .. Xr .. ..
        .. .. .. .. .. .. Sv .. ..
        .. .. .. .. .. .. Xv .. ..
        .. .. .. .. .. .. Ov .. ..
        .. Bv Xv .. .. .. .. .. ..
        .. .. .. .. .. .. .. .. ..
        .. .. .. .. .. .. .. .. ..
        """,
    ),
    entry(
      "Return to Sender",
      "Give the ball up, and take it back once the others have moved.",
      """
        .. .. .. .. .. .. .. .. ..
        .. .. .. .. .. .. Sr .. ..
        .. Xv .. .. .. .. Xr .. ..
        .. Ov .. .. .. .. .. .. ..
        .. .. .. Xv .. .. .. .. ..
        .. .. .. Br .. .. .. .. ..
        .. .. .. .. .. .. .. .. ..
        """,
    ),
    entry(
      "Milk the Clock",
      "You'll need all four passes.",
      """
        .. .. .. .. Xr Or .. .. ..
        .. .. .. .. .. .. .. .. ..
        .. .. Xr .. .. Sr .. .. ..
        .. Or .. .. .. Xr .. .. ..
        .. .. .. .. .. .. .. .. ..
        .. .. .. .. Xv .. .. .. ..
        .. .. .. .. Bv .. .. .. ..
        """,
    ),
  ],
}
