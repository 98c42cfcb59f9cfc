// What a banner says, and where it goes on the picture, so that it doesn't hide what it announces.
// Heights are in the picture's units, in which each row is 100, the floor runs down from 0 to 700,
// and the net hangs to just below 0.
import ./court { Square }

pub table News  | words: Str      | is_good: Bool {
  open          | "He's open!"    | true
  swish         | "Swish!"        | true
  stolen        | "Stolen!"       | false
  out_of_bounds | "Out of bounds" | false
  out_of_time   | "Shot clock!"   | false
}

// At full size and in a wide font, "Shot clock!" fits across the picture, and little more would.
const most_characters = 11

// A long banner is set in smaller type.
pub fn News.is_long(self) -> Bool { @words.size > most_characters }

// No banner reaches farther than this above or below its middle, with its tilt and its shadow.
const reach = 110

// This is on row 2, between the net and row 4, so it's clear of a taker on rows 5 to 7.
const high = 150

// This is just under row 5, so it's clear of a taker on rows 1 to 4.
const low = 500 + reach

// With nobody to hide, it goes by eye: 46% of the way down the picture, a little above its center.
const central = 271

// `taker` is the square of whoever took the last pass, or none if it went out.
pub fn middle(taker: Square?) -> Int {
  // It's below the net, and no lower than the foot of the picture.
  claim result - reach >= 5 and result + reach <= 730

  // It's clear of the taker's row, and of the rows above and below him.
  claim if taker is some(square) {
    result + reach <= (square.row - 1) * 100 or result - reach >= (square.row + 2) * 100
  }

  square = taker else return central
  if square.row <= 3 { low } else { high }
}
