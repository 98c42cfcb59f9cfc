// The drawn plays that are filed in the Playbook. Each is kept under its spelling, so none can be
// listed twice.
import json { Json }
import ./record { Stars }

must only panic explicitly

// A newer play has a higher number. The par is kept so that listing the plays needn't solve them.
pub data Card { number: Int, par: Int, stars: Stars }
pub Card is Json

// What to keep for a play that has just been opened from the whiteboard, or scored on.
pub fn card_for(cards: Map<Text, Card>, spelling: Str, par: Int, stars: Stars) -> Card {
  claim result.par == par

  // One that's filed already keeps its place, and its best stars.
  claim if cards.get(spelling) is some(was) {
    result.number == was.number and result.stars == max(stars, was.stars)
  }

  // A new one goes ahead of all the rest.
  claim if not cards.has(spelling) {
    result.stars == stars and every _, other in cards { result.number > other.number }
  }

  if cards.get(spelling) is some(was) { return Card { ..was, par, stars: max(stars, was.stars) } }
  var newest = 0
  for _, other in cards { newest = max(newest, other.number) }
  Card { number: newest.checked_add(1) else panic("the numbers start at 1"), par, stars }
}

// Two tabs that file at the same moment may pick the same number. The spelling then settles the
// order, so that both show the same list.
pub fn newest_first(cards: Map<Text, Card>) -> List<(Text, Card)> {
  claim is_permutation(result, cards.map((spelling, card) => (spelling, card)))
  claim every i in 1..result.size { result[i - 1].1.number >= result[i].1.number }

  cards
    .map((spelling, card) => (spelling, card))
    .sorted_by(((spelling, card)) => (-i128(card.number), spelling[..]))
}
