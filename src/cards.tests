fn year_of(digits: TwoDigits, cutoff: Cutoff) -> Int { Card { suit: :spades, digits }.year(cutoff) }

test year_of {
  50, 1950 => 1950
  99, 1950 => 1999
  0, 1950  => 2000
  49, 1950 => 2049
  51, 1970 => 2051
  0, 2000  => 2000
  99, 2000 => 2099
  1, 2010  => 2101
}

test "the deck has ten cards of each suit, and no year twice" {
  cards = deck()
  expect cards.size == deck_size and Set.of(cards.map(card => card.digits)).size == deck_size
  for suit in Suit.all { expect cards.count(card => card.suit == suit) == 10 }
}

test "a rollover reverses the order of two cards, and the next one restores it" {
  sixty_one = Card { suit: :spades, digits: 61 }
  eighty_one = Card { suit: :spades, digits: 81 }
  expect sixty_one.fits_on(eighty_one, 1950) and not eighty_one.fits_on(sixty_one, 1950)
  expect eighty_one.fits_on(sixty_one, 1970) and not sixty_one.fits_on(eighty_one, 1970)
  expect sixty_one.fits_on(eighty_one, 1990)
}

test "a card fits on neither another suit nor itself" {
  card = Card { suit: :spades, digits: 61 }
  expect not card.fits_on(Card { suit: :hearts, digits: 83 }, 1950)
  expect not card.fits_on(card, 1950)
}
