import random
import ./cards { Suit }

// The card whose year ends in these digits. The last of them gives its suit.
pub fn card(digits: cards.TwoDigits) -> Card {
  suit = Suit.all.first_where(suit => suit.last_digit == digits % 10) else panic("no such card")
  Card { suit, digits }
}

fn pile(years: Str) -> List<Card> {
  years.words().map(word => card(u8(word.to_int() else panic("not a year"))))
}

// A position such as "91 61 | 73 | | 08", in which the cards that aren't named have been filed.
// The holds follow from the stock and the cutoff. 2050 is possible with up to two draws to come.
pub fn position(columns: Str, stock: Str = "", cutoff: Cutoff = 2050) -> Game {
  piles = columns.split('|').map(years => pile(years))
  unfiled = pile("{columns.replace("|", " ")} {stock}")
  holds_left = 3 - (7 - pile(stock).size / 4) + (cutoff - 1950) / 20
  if holds_left is not 0..=3 { panic("no game reaches {cutoff} with this stock") }
  Game {
    columns: [piles[0], piles[1], piles[2], piles[3]],
    stock: pile(stock),
    filed: cards.deck().filter(each_card => not unfiled.has(each_card)),
    cutoff,
    holds_at_start: 3,
    holds_left,
  }
}

pub fn years_of(named: [Card]) -> Text { named.map(each_card => "{each_card.digits}").join(" ") }

// The first `size` cards of the deck are in the first column. The next are beside it, and then come
// those of the stock.
pub fn long_column(size: Size, beside: Size = 0, in_stock: Size = 0) -> Game {
  deck = cards.deck()
  rest = deck[size..]
  position(
    "{years_of(deck[..size])} | {years_of(rest[..beside])} ||",
    stock: years_of(rest[beside..beside + in_stock]),
  )
}

// Puts each card on a random column, and returns the columns as `position` takes them.
pub fn scattered(named: [Card], edit rng: random.Rng) -> Text {
  var piles = List.filled(4, Text())
  for each_card in named { piles[rng.below(4)] += " {each_card.digits}" }
  piles.join("|")
}

pub fn files_the_deck(start: Game, moves: [Move]) -> Bool {
  var played = copy start
  for move in moves { played.play(move) }
  played.filed.size == 40 and Set.of(played.filed) == Set.of(cards.deck()) and played.is_won()
}

pub fn shift(from: Column, count: Size, to: Column) -> Move { :shift(Shift { from, count, to }) }

test "a deal has three cards in each column, and the rest in the stock" {
  game = Game.new(cards.deck())
  expect game.columns == position("01 11 21 | 31 41 51 | 61 71 81 | 91 03 13").columns
  expect game.stock == cards.deck()[12..] and game.cutoff == 1950 and not game.is_won()
}

test "a run goes on any later card of its suit, or on an empty column" {
  var game = position("53 91 61 | 31 | | 08")
  game.play(shift(0, 2, 1))
  expect game == position("53 | 31 91 61 | | 08")
  game.play(shift(1, 2, 2))
  expect game == position("53 | 31 | 91 61 | 08")
}

test "a shift is refused with its reason" {
  game = position("53 91 61 | 81 | | 08")
  expect game.refusal(shift(0, 2, 1)) == :does_not_fit
  expect game.refusal(shift(0, 1, 3)) == :does_not_fit
  expect game.refusal(shift(0, 3, 2)) == :out_of_order
  expect game.refusal(shift(0, 1, 0)) == :same_column
  expect game.refusal(each(shift(2, 1, 0), shift(0, 0, 2), shift(0, 4, 2))) == :no_card
}

test "the same cards are a run at one cutoff and not at another" {
  expect position("01 81 61 |||", cutoff: 2050).run_size(0) == 3
  expect position("01 81 61 |||", cutoff: 2070).run_size(0) == 1
  expect position("01 81 61 |||", cutoff: 2090).run_size(0) == 2
  expect position("01 81 61 |||", cutoff: 2030).run_size(0) == 3
}

test "only the earliest unfiled card of a suit is filed, wherever the others are" {
  game = position("61 53 | 71 | 76 |", stock: "56 08 18 28")
  expect game.refusal(:file(0)) is none
  expect game.refusal(:file(1)) == :not_earliest and game.refusal(:file(2)) == :not_earliest
  expect game.refusal(:file(3)) == :no_card
  expect position("61 53 | 71 ||", cutoff: 2070).refusal(:file(1)) is none
}

test "filing the last card wins" {
  var game = position("01 61 |||")
  game.play(:file(0))
  expect not game.is_won()
  game.play(:file(0))
  expect game.is_won() and game.filed.size == 40
}

test "a draw deals a card to each column, and its rollover breaks a run without moving it" {
  var game = position("01 81 61 | 53 | |", stock: "51 73 76 78")
  expect game.is_about_to_roll(card(61)) and not game.is_about_to_roll(card(81))
  game.play(:draw)
  expect game == position("01 81 61 51 | 53 73 | 76 | 78", cutoff: 2070)
  expect game.run_size(0) == 2 and game.run_size(1) == 2
  expect not game.is_about_to_roll(card(81))
}

test "a hold deals the same cards, and keeps the run whole" {
  var game = position("01 81 61 | 53 | |", stock: "51 73 76 78")
  game.play(:hold)
  expect game == Game { ..position("01 81 61 51 | 53 73 | 76 | 78"), holds_left: 1 }
  expect game.run_size(0) == 4 and game.run_size(1) == 1
}

test "there are seven draws, of which three may be holds" {
  var game = Game.new(cards.deck())
  for _ in 0..3 { game.play(:hold) }
  expect game.play(:hold) fails :no_holds
  for _ in 0..4 { game.play(:draw) }
  expect game.cutoff == 2030 and game.columns.all(column => column.size == 10)
  expect game.play(each(Move.draw, :hold)) fails :no_stock
}

test "with fewer holds, the rest of the seven draws all move the cutoff" {
  (holds, last_cutoff) = each((0, 2090), (1, 2070), (2, 2050))
  var game = Game.new(cards.deck()).with_holds(holds)
  for _ in 0..holds { game.play(:hold) }
  for _ in holds..7 {
    expect game.play(:hold) fails :no_holds
    game.play(:draw)
  }

  expect game.cutoff == last_cutoff and game.stock.is_empty() and game.holds_at_start == holds
}
