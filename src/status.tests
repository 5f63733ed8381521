import ./app { playing }
import ./game { position, shift }
import ./screens { Tour, counted_name, goes_on, is_next_to_file }

fn message_after(start: Game, move: Move) -> Text {
  var state = playing(start)
  state.play(move)
  message(state)
}

test "a refusal names the cards by their full years" {
  start = position("01 | 91 | 73 |", stock: "53 56 58 63")
  expect message_after(start, shift(0, 1, 1))
    == "♠ 2101 can't go on ♠ 2091. It needs a later year of its own suit."
  expect message_after(start, :file(0)) == "♠ 2091 has to be filed before ♠ 2101."
  expect message_after(start, :file(2))
    == "♥ 2053 has to be filed before ♥ 2073, and it's still in the stock."
  expect message_after(start, :file(3)) == "That column is empty."
}

test "every other refusal says why" {
  start = position("51 63 | 71 ||", cutoff: 2030)
  expect message_after(start, shift(0, 2, 2)) == "Those cards aren't in order right now."
  expect message_after(start, shift(0, 1, 0)) == "The cards are there already."
  expect message_after(start, each(Move.draw, :hold))
    == "The stock is empty, so the calendar has stopped."
  expect message_after(position("51 |||", stock: "53 56 58 63", cutoff: 2010), :hold)
    == "You have no holds left."
}

test "f and u say so when there's nothing for them to do" {
  var state = playing(position("51 63 | 53 73 ||"))
  state.file()
  expect message(state) == "No card that's due ▸ is uncovered."
  state.undo()
  expect message(state) == "There's nothing to undo."
}

test "lifting from an empty column says that it's empty" {
  var state = playing(position("51 |||"))
  state.choose(each(1..4))
  expect message(state) == "That column is empty."
}

test "a draw reports the runs that it broke and made" {
  start = position("81 61 | 66 86 | 73 | 68 88", stock: "51 56 63 58 01 03 06 08")
  expect message_after(start, :draw)
    == "2050–2069 rolled over to 2150–2169. 1 run broke. 2 pairs fell into order."
  expect message_after(start, :hold) == "You hold the calendar at 2050. Nothing rolls over."
}

test "undo is announced" {
  var state = playing(position("81 61 |||"))
  state.file()
  state.undo()
  expect message(state) == "Undone."
}

test "filing the last card is announced as a win" {
  expect message_after(position("81 61 |||"), :file(0)) == "Filed ♠ 2061."
  expect message_after(position("61 |||"), :file(0))
    == "The whole deck is filed, in 2050, with 1 hold to spare. Press n to deal again."
}

test "a player who's stuck is told so" {
  start = position("51 | 53 | 56 | 58", stock: "63 66 68 61")
  expect message_after(start, :hold).starts_with("Stuck")
}

test "Stuck goes with undo or a fresh start, and comes back if the fresh start is undone" {
  var state = playing(position("51 | 53 | 56 | 58", stock: "63 66 68 61"))
  state.play(:hold)
  state.start(state.deal)
  expect message(state).starts_with("Deal 1, from the start.")
  state.undo()
  expect message(state).starts_with("Stuck")
  state.undo()
  expect message(state) == "Undone."
}

test "a player who can draw, or dig out a card, isn't told that they're stuck" {
  can_dig = position("51 | 53 | 56 | 58", stock: "63 73 68 61")
  expect message_after(can_dig, :hold).starts_with("You hold")
  can_draw = position("51 | 53 | 56 | 58", stock: "63 66 68 61 71 73 76 78")
  expect message_after(can_draw, :hold).starts_with("You hold")
}

test "a player who's stuck is still told why a move was refused" {
  expect message_after(position("51 63 | 53 66 | 56 68 | 58 61"), :file(0))
    == "♥ 2053 has to be filed before ♥ 2063."
}

test "at every cutoff, filing names the card and the one that's due by today's years" {
  for shot in each(Tour.all).shots() {
    shown = shot.state.game
    for column, pile in shown.columns {
      card = pile.last() else continue
      due = cards.deck()
          .first_where(other => other.suit == card.suit and is_next_to_file(other, shown))
        else panic("the suit has a card left")
      said = message_after(shown, :file(column))
      if card != due {
        place = if shown.stock.has(due) { ", and it's still in the stock" } else { "" }
        expect said
          == "{counted_name(due, shown)} has to be filed before {counted_name(card, shown)}{place}."
      } else if shown.filed.size < 39 {
        expect said == "Filed {counted_name(card, shown)}."
      }
    }
  }
}

test "at every cutoff, a card that doesn't fit is named by today's year, and so is the other" {
  for shot in each(Tour.all).shots() {
    shown = shot.state.game
    for from in 0..4 {
      to = (from + 1) % 4
      card = shown.columns[from].last() else continue
      below = shown.columns[to].last() else continue
      if goes_on(card, below, shown.cutoff) { continue }
      expect message_after(shown, shift(from, 1, to))
        .starts_with("{counted_name(card, shown)} can't go on {counted_name(below, shown)}.")
    }
  }
}

test "a later draw counts its runs by the cutoff just before it" {
  start = position("91 71 | 63 83 | 76 96 | 58 68", stock: "01 03 06 08", cutoff: 2070)
  expect message_after(start, :draw)
    == "2070–2089 rolled over to 2170–2189. 2 runs broke. 1 pair fell into order."
}
