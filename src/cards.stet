// The deck, and how the calendar guesses a card's century.

// Each suit's years end in a digit of its own, so no two cards in the deck show the same year.
pub table Suit | symbol: Str | last_digit: Int {
  spades       | "♠"         | 1
  hearts       | "♥"         | 3
  clubs        | "♣"         | 6
  diamonds     | "♦"         | 8
}

// This is a byte, since a search keeps millions of cards.
pub type TwoDigits = u8 where it <= 99

// A card doesn't store its century, so there's no stale year for a comparison to use.
pub data Card { suit: Suit, digits: TwoDigits }

// The earliest year that the calendar believes in. Cards show four digits, which limits it.
pub type Cutoff = Int where 1000 <= it <= 9900

pub const deck_size = 40

pub spec fn is_in_deck(card: Card) -> Bool { card.digits % 10 == card.suit.last_digit }

// Each card of the deck is there once, and there's no other.
pub spec fn is_whole_deck(cards: [Card]) -> Bool {
  every card: Card { cards.count_of(card) == Int(is_in_deck(card)) }
}

// One card for each suit and decade.
pub fn deck() -> List<Card> {
  claim result.size == 40 and is_whole_deck(result)

  var cards = List<Card>()
  for at, suit in Suit.all {
    for decade in 0..10 {
      invariant every card: Card {
        is_done = Int(card.suit) < at or (card.suit == suit and card.digits < 10 * decade)
        cards.count_of(card) == Int(is_in_deck(card) and is_done)
      }

      cards.push(Card { suit, digits: u8(decade * 10 + suit.last_digit) })
    }
  }

  cards
}

pub fn Card.year(self, cutoff: Cutoff) -> Int {
  // Just one year meets both of these.
  claim result % 100 == @digits
  claim cutoff <= result < cutoff + 100

  in_same_century = cutoff - cutoff % 100 + @digits
  if in_same_century < cutoff { in_same_century + 100 } else { in_same_century }
}

// Whether this card changes century when the cutoff moves forward from `from` to `to`.
pub fn Card.rolls_over(self, from: Cutoff, to: Cutoff) -> Bool {
  claim if from <= to { result == (@year(to) != @year(from)) }

  @year(from) < to
}

// Whether this card may lie on `below` in a run.
pub fn Card.fits_on(self, below: Card, cutoff: Cutoff) -> Bool {
  @suit == below.suit and @year(cutoff) < below.year(cutoff)
}

// A card that rolls over jumps exactly a century, and lands after every card that didn't.
pub proof fn the_oldest_become_the_newest(rolled: Card, other: Card, from: Cutoff, to: Cutoff) {
  require from <= to <= from + 100, rolled.rolls_over(from, to)
  claim rolled.year(to) == rolled.year(from) + 100
  claim if not other.rolls_over(from, to) {
    rolled.year(from) < other.year(from) and rolled.year(to) > other.year(to)
  }
}

// Two cards of the deck never show the same year, so the calendar never has a tie to break.
pub proof fn no_year_is_shared(one: Card, other: Card, cutoff: Cutoff) {
  require is_in_deck(one), is_in_deck(other), one != other
  claim one.digits != other.digits and one.year(cutoff) != other.year(cutoff)
}
