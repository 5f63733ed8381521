// The rules of the game. This module knows nothing about the screen.
part game_rules

import ./cards { Card, Cutoff, deck_size, is_in_deck, is_whole_deck }

pub const column_count = 4
pub const first_cutoff = 1950
pub const years_per_draw = 20
pub const max_holds = 3
const opening_rows = 3

pub type Column = Int where 0 <= it < column_count
pub type Holds = Int where 0 <= it <= max_holds

// Takes the last `count` cards of one column to the end of another.
pub data Shift { from: Column, count: Size, to: Column }

// A hold is a draw that leaves the cutoff where it is.
pub type Move = shift(Shift) | file(Column) | draw | hold

pub type Refusal =
  | no_card
  | same_column
  | out_of_order
  | does_not_fit
  | not_earliest
  | no_stock
  | no_holds

// The last card of a column is the uncovered one.
pub type Game {
  pub readonly columns: [List<Card>; column_count],
  pub readonly stock: List<Card>,
  pub readonly filed: List<Card> = [],
  pub readonly cutoff: Cutoff = first_cutoff,
  pub readonly holds_at_start: Holds,
  pub readonly holds_left: Size,
}
  claim @stock.size <= 28 and @stock.size % 4 == 0 and @holds_left <= @holds_at_start <= 3

  // Each of the seven draws that has been made has cost either twenty years or one of the holds.
  claim @cutoff == 1950 + 20 * ((7 - @stock.size / 4) - (@holds_at_start - @holds_left))

  // Each card of the deck is in just one place, and there's no other card.
  claim every card: Card { copies(self, card) == Int(is_in_deck(card)) }

// Deals the first cards of `order` column by column. The rest are the stock.
pub fn Game.new(order: [Card]) -> Game {
  require order.size == deck_size
  proved require is_whole_deck(order)
  claim result.filed.is_empty() and result.cutoff == 1950
  claim result.holds_at_start == 3 and result.holds_left == 3
  claim result.stock == order[12..]
  claim every at in 0..4 { result.columns[at] == order[3 * at..3 * at + 3] }

  Game {
    columns: [
      order[..opening_rows],
      order[opening_rows..2 * opening_rows],
      order[2 * opening_rows..3 * opening_rows],
      order[3 * opening_rows..4 * opening_rows],
    ],
    stock: order[4 * opening_rows..],
    holds_at_start: max_holds,
    holds_left: max_holds,
  }
}

// The same opening, with another number of holds.
pub fn Game.with_holds(self, holds: Holds) -> Game {
  require @holds_left == @holds_at_start

  Game { ..self, holds_at_start: holds, holds_left: holds }
}

// All that matters of a game. The filed cards are the rest of the deck, in whatever order.
pub data Layout {
  columns: [List<Card>; column_count],
  stock: List<Card>,
  cutoff: Cutoff,
  holds_left: Size,
}

pub fn Game.layout(self) -> Layout {
  Layout { columns: @columns, stock: @stock, cutoff: @cutoff, holds_left: @holds_left }
}

pub fn Game.is_won(self) -> Bool {
  claim result == is_whole_deck(@filed)

  // Any card that's left is one that hasn't been filed.
  prove if @stock.first() is some(card) { @filed.count_of(card) != Int(is_in_deck(card)) }
  prove every pile in @columns {
    if pile.first() is some(card) { @filed.count_of(card) != Int(is_in_deck(card)) }
  }

  @stock.is_empty() and @columns.all(pile => pile.is_empty())
}

pub fn Game.draws_left(self) -> Size {
  claim 4 * result == @stock.size

  @stock.size / column_count
}

// Whether this card would change century at the next draw.
pub fn Game.is_about_to_roll(self, card: Card) -> Bool {
  claim result == (is_legal(self, :draw) and card.year(@cutoff + 20) != card.year(@cutoff))

  @draws_left() > 0 and card.rolls_over(@cutoff, @cutoff + years_per_draw)
}

// How many cards at the end of a column are in order right now, and so can be lifted together.
pub fn Game.run_size(self, column: Column) -> Size {
  claim result <= @columns[column].size
  claim every count in 0..=@columns[column].size {
    ends_in_run(@columns[column], count, @cutoff) == (count <= result)
  }

  pile = @columns[column]
  for at in reverse 1..pile.size {
    if not pile[at].fits_on(pile[at - 1], @cutoff) { return pile.size - at }
  }

  pile.size
}

// Whether no unfiled card of this one's suit is earlier.
pub fn Game.is_due(self, card: Card) -> Bool {
  claim result == is_earliest_unfiled(self, card)

  not has_earlier(@stock, card, @cutoff)
    and not @columns.any(pile => has_earlier(pile, card, @cutoff))
}

fn has_earlier(pile: [Card], card: Card, cutoff: Cutoff) -> Bool {
  pile.any(other => other.fits_on(card, cutoff))
}

// Why a move can't be played, or none if it can.
pub fn Game.refusal(self, move: Move) -> Refusal? {
  claim (result is none) == is_legal(self, move)
  claim if result is some(reason) { is_true_reason(self, move, reason) }

  match move {
    :shift(shift) => @shift_refusal(shift)
    :file(column) => {
      card = @columns[column].last() else return :no_card
      if @is_due(card) { none } else { :not_earliest }
    }
    :draw | :hold if @stock.is_empty() => :no_stock
    :hold if @holds_left == 0 => :no_holds
    :draw | :hold => none
  }
}

fn Game.shift_refusal(self, shift: Shift) -> Refusal? {
  pile = @columns[shift.from]
  if shift.count == 0 or shift.count > pile.size { return :no_card }
  if shift.from == shift.to { return :same_column }
  if shift.count > @run_size(shift.from) { return :out_of_order }

  below = try @columns[shift.to].last()
  if pile[pile.size - shift.count].fits_on(below, @cutoff) { none } else { :does_not_fit }
}

pub fn Game.play(edit self, move: Move) {
  claim succeeds == is_legal(old self, move)
  claim if fails { self == old self } else { is_outcome(old self, move, self) }
  claim if fails Refusal(reason) { is_true_reason(self, move, reason) }

  if @refusal(move) is some(reason) { fail reason }
  match move {
    :shift(shift) => {
      run = @columns[shift.from].split_off(@columns[shift.from].size - shift.count)
      @columns[shift.to].append(run)
    }
    :file(column) => @filed.push(@columns[column].remove(@columns[column].size - 1))
    :draw => {
      deal_row(edit @stock, edit @columns)
      @cutoff += years_per_draw
    }
    :hold => {
      deal_row(edit @stock, edit @columns)
      @holds_left -= 1
    }
  }
}

fn deal_row(edit stock: List<Card>, edit columns: [List<Card>; column_count]) {
  for edit pile in columns { pile.push(stock.remove(0)) }
}
