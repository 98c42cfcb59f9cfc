// Where a banner goes on the picture, so that it doesn't hide what it announces. Heights are in the
// picture's units, in which the floor runs down from 0 to 700, and the net hangs to just below 0.
import ./court { Square }

// No banner reaches farther than this above or below its middle, with its tilt and its shadow.
const reach = 110

// `taker` is the square of whoever took the last pass, or none if it went out.
pub fn middle(taker: Square?) -> Int {
  // It's below the net, and no lower than the foot of the picture.
  claim result - reach >= 5 and result + reach <= 730

  // It's clear of the taker's row, and of the rows above and below him.
  claim if taker is some(square) {
    result + reach <= (square.row - 1) * 100 or result - reach >= (square.row + 2) * 100
  }

  square = taker else return 271
  if square.row <= 3 { 610 } else { 150 }
}
