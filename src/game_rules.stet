// The rules in a player's words, which the claims in game.stet hold the code to. These don't call
// the code's own comparisons, so that one slip can't change both.
part of game

// How many times a card appears anywhere in the game.
spec fn copies(game: Game, card: Card) -> Int {
  game.columns[0].count_of(card)
    + game.columns[1].count_of(card)
    + game.columns[2].count_of(card)
    + game.columns[3].count_of(card)
    + game.stock.count_of(card)
    + game.filed.count_of(card)
}

// `Card.year` has claims of its own, which leave it just one possible answer.
spec fn is_earlier_in_suit(card: Card, other: Card, cutoff: Cutoff) -> Bool {
  card.suit == other.suit and card.year(cutoff) < other.year(cutoff)
}

// The last `count` cards are of one suit, and go from late to early.
spec fn ends_in_run(pile: [Card], count: Int, cutoff: Cutoff) -> Bool {
  every at in 1..pile.size {
    if at > pile.size - count { is_earlier_in_suit(pile[at], pile[at - 1], cutoff) }
  }
}

spec fn is_earliest_unfiled(game: Game, card: Card) -> Bool {
  (every other in game.stock { not is_earlier_in_suit(other, card, game.cutoff) })
    and every pile in game.columns {
      every other in pile { not is_earlier_in_suit(other, card, game.cutoff) }
    }
}

pub spec fn is_legal(game: Game, move: Move) -> Bool {
  match move {
    :shift(shift) => {
      from = game.columns[shift.from]
      to = game.columns[shift.to]
      shift.from != shift.to
        and 1 <= shift.count <= from.size
        and ends_in_run(from, shift.count, game.cutoff)
        and (to.size == 0
          or is_earlier_in_suit(from[from.size - shift.count], to[to.size - 1], game.cutoff))
    }
    :file(column) => game.columns[column].last() is some(card) and is_earliest_unfiled(game, card)
    :draw => game.stock.size > 0
    :hold => game.stock.size > 0 and game.holds_left > 0
  }
}

// What the player is told about a refused move is so.
pub spec fn is_true_reason(game: Game, move: Move, reason: Refusal) -> Bool {
  match reason {
    :no_card => match move {
      :shift(shift) => not 1 <= shift.count <= game.columns[shift.from].size
      :file(column) => game.columns[column].size == 0
      :draw | :hold => false
    }
    :same_column => move is :shift(shift) and shift.from == shift.to
    :out_of_order =>
      move is :shift(shift) and not ends_in_run(game.columns[shift.from], shift.count, game.cutoff)
    :does_not_fit => move is :shift(shift)
      and game.columns[shift.from].last_items(shift.count).first() is some(card)
      and game.columns[shift.to].last() is some(below)
      and not is_earlier_in_suit(card, below, game.cutoff)
    :not_earliest => move is :file(column)
      and game.columns[column].last() is some(card)
      and not is_earliest_unfiled(game, card)
    :no_stock => move is :draw | :hold and game.stock.size == 0
    :no_holds => move is :hold and game.holds_left == 0
  }
}

pub spec fn is_outcome(before: Game, move: Move, after: Game) -> Bool {
  after.cutoff == before.cutoff + (if move is :draw { 20 } else { 0 })
    and after.holds_left == before.holds_left - (if move is :hold { 1 } else { 0 })
    and after.holds_at_start == before.holds_at_start
    and match move {
      :shift(shift) => is_shifted(before, shift, after)
      :file(column) => is_filed(before, column, after)
      :draw | :hold => is_dealt(before, after)
    }
}

spec fn is_shifted(before: Game, shift: Shift, after: Game) -> Bool {
  from = before.columns[shift.from]
  0 <= shift.count <= from.size
    and after.columns[shift.from] == from[..from.size - shift.count]
    and after.columns[shift.to] == before.columns[shift.to] + from[from.size - shift.count..]
    and (every at in 0..4 {
      at == shift.from or at == shift.to or after.columns[at] == before.columns[at]
    })
    and after.stock == before.stock
    and after.filed == before.filed
}

spec fn is_filed(before: Game, column: Column, after: Game) -> Bool {
  before.columns[column].last() is some(card)
    and before.columns[column] == after.columns[column] + [card]
    and after.filed == before.filed + [card]
    and (every at in 0..4 { at == column or after.columns[at] == before.columns[at] })
    and after.stock == before.stock
}

// A rollover never moves a card: each column is as it was, with one more from the stock.
spec fn is_dealt(before: Game, after: Game) -> Bool {
  before.stock.size >= 4
    and (every at in 0..4 { after.columns[at] == before.columns[at] + [before.stock[at]] })
    and after.stock == before.stock[4..]
    and after.filed == before.filed
}

pub spec fn follows(before: Game, after: Game) -> Bool {
  any move: Move { is_legal(before, move) and is_outcome(before, move, after) }
}

// The positions that a game passes through. There may be any number of them.
pub spec data Route { positions: List<Game> }

// Legal moves lead along this route, from `start` to `end`.
pub spec fn leads(route: Route, start: Game, end: Game) -> Bool {
  route.positions.first() == start
    and route.positions.last() == end
    and every at in 1..route.positions.size {
      follows(route.positions[at - 1], route.positions[at])
    }
}

pub spec fn can_reach(start: Game, end: Game) -> Bool {
  any route: Route { leads(route, start, end) }
}

pub spec fn can_be_won(start: Game) -> Bool {
  any end: Game { can_reach(start, end) and is_whole_deck(end.filed) }
}
