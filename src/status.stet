// The line below the columns, which says what just happened or what to do next.
import ./app { App, Notice }
import ./cards { Card, Cutoff }
import ./game { Game, Move, Refusal }

const empty_column = "That column is empty."

spec fn says_stuck(line: [u8]) -> Bool { line.starts_with("Stuck") }
spec fn says_won(line: [u8]) -> Bool { line.starts_with("The whole deck is filed") }

pub fn message(state: App) -> Text {
  claim if says_stuck(result) { not game.can_be_won(state.game) }
  claim says_won(result) == cards.is_whole_deck(state.game.filed)

  // Only lifted cards, a refusal, or t's search and its answer keep the search's verdict from the
  // player.
  claim if state.is_stuck and state.hand is none and not says_won(result) {
    says_stuck(result)
      or state.is_looking
      or state.notice is :refused(_, _) | :nothing_to_lift(_) | :nothing_to_file | :nothing_to_undo
      or state.notice is :tip(_) | :way_back(_)
  }

  position = state.game
  if position.is_won() { return victory(position) }
  if state.hand is some(hand) {
    return "{hand.count.with_noun("card", "cards")} lifted. Place with 1-4, or file with f. ↑↓ more or fewer, Esc back."
  }

  if state.is_looking { return "Looking for a win…" }
  if state.is_stuck and not state.notice.is_refusal() and not state.notice.is_answer() {
    return "Stuck: no more cards can be filed. Press t for the way back, or r to retry."
  }

  report(state.notice, position, state.deal.number)
}

fn report(notice: Notice, position: Game, number: Int) -> Text {
  claim not says_won(result) and not says_stuck(result)

  match notice {
    :quiet => "Build each suit from late to early, and file its earliest year ▸ first."
    :refused(move, reason) => explain(position, move, reason)
    :nothing_to_lift(_) => empty_column
    :nothing_to_file => "No card that's due ▸ is uncovered."
    :filed(card) => "Filed {name(card, position.cutoff)}."
    :drew(from) => rollover_report(position, from)
    :held => "You hold the calendar at {position.cutoff}. Nothing rolls over."
    :undone => "Undone."
    :nothing_to_undo => "There's nothing to undo."
    :dealt => "Deal {number}, from the start. Press u to go back to the game you left."
    :tip(move) => "Tip: {describe(position, move)}. Press Enter to play it."
    :way_back(moves) => "No win found from here. Press Enter to undo {moves.with_noun("move", "moves")}, to where there is one."
  }
}

fn name(card: Card, cutoff: Cutoff) -> Text { "{card.suit.symbol} {card.year(cutoff)}" }

fn describe(position: Game, move: Move) -> Text {
  match move {
    :shift(shift) => "move {shift.count.with_noun("card", "cards")} from column {shift.from + 1} to column {shift.to + 1}"
    :file(column) =>
      "file {name(uncovered(position, column), position.cutoff)} from column {column + 1}"
    :draw => "draw"
    :hold => "hold"
  }
}

fn victory(position: Game) -> Text {
  claim says_won(result) and not says_stuck(result)

  spare = position.holds_left.with_noun("hold", "holds")
  "The whole deck is filed, in {position.cutoff}, with {spare} to spare. Press n to deal again."
}

fn explain(position: Game, move: Move, reason: Refusal) -> Text {
  claim not says_won(result) and not says_stuck(result)

  match reason {
    :no_card => empty_column
    :same_column => "The cards are there already."
    :out_of_order => "Those cards aren't in order right now."
    :no_stock => "The stock is empty, so the calendar has stopped."
    :no_holds => "You have no holds left."
    :does_not_fit => {
      :shift(shift) = move else panic("only a shift can fail to fit")
      card = name(uncovered(position, shift.from), position.cutoff)
      below = name(uncovered(position, shift.to), position.cutoff)
      "{card} can't go on {below}. It needs a later year of its own suit."
    }
    :not_earliest => {
      :file(column) = move else panic("only a card that's filed has to be the earliest")
      card = uncovered(position, column)
      due = due_before(position, card)
      place = if position.stock.has(due) { ", and it's still in the stock" } else { "" }
      "{name(due, position.cutoff)} has to be filed before {name(card, position.cutoff)}{place}."
    }
  }
}

fn uncovered(position: Game, column: game.Column) -> Card {
  position.columns[column].last() else panic("an empty column is refused for another reason")
}

fn due_before(position: Game, card: Card) -> Card {
  unfiled = position.stock + position.columns.flat_map(pile => pile)
  unfiled.first_where(other => other.suit == card.suit and position.is_due(other))
    else panic("some unfiled card of the suit is the earliest")
}

fn rollover_report(position: Game, from: Cutoff) -> Text {
  claim not says_won(result) and not says_stuck(result)

  var broken = 0, joined = 0
  for pile in position.columns {
    // The last card has only just been dealt, so it wasn't in a run before.
    for at in 1..pile.size - 1 {
      was_run = pile[at].fits_on(pile[at - 1], from)
      is_run = pile[at].fits_on(pile[at - 1], position.cutoff)
      if was_run and not is_run { broken += 1 }
      if is_run and not was_run { joined += 1 }
    }
  }

  var report = "{from}–{position.cutoff - 1} rolled over to {from + 100}–{position.cutoff + 99}."
  if broken > 0 { report += " {broken.with_noun("run", "runs")} broke." }
  if joined > 0 {
    report += " {joined.with_noun("pair", "pairs")} fell into order."
  }

  report
}
