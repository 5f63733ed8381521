// How both searches for a win choose which position to try next. Any change to this ranking changes
// the cards of numbered deals.
import ./game { Game }

// What a search keeps of a position, with that position's clutter.
pub data Ranked<T> { clutter: Int, item: T }

pub fn is_tidier<T>(a: Ranked<T>, b: Ranked<T>) -> Bool { a.clutter < b.clutter }

// A guess at how much work is left. Each run costs as much as three cards, and a gap within a run
// costs a little, since the missing cards will have to be slotted in.
pub fn clutter_of(position: Game) -> Int {
  var total = -40 * position.holds_left
  for pile in position.columns {
    for at, card in pile {
      total += 50
      if at > 0 and card.fits_on(pile[at - 1], position.cutoff) {
        total += pile[at - 1].year(position.cutoff) - card.year(position.cutoff)
      } else {
        total += 150
      }
    }
  }

  total
}
