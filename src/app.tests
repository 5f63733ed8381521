import random
import ./deals { numbered }
import ./game { shift }

pub fn dealt(number: DealNumber, holds: game.Holds = 3) -> App { App.new(numbered(number, holds)) }

const first_deal = numbered(1).value

pub fn playing(position: Game) -> App {
  App { deal: Frozen.of(first_deal), game: position, is_stuck: is_dead_end(position) }
}

pub fn after_asking(state: App) -> App {
  var asked = copy state
  asked.ask()
  while asked.is_looking { asked.ask() }
  asked
}

// `follow_tip` asks for a tip and plays it. That has to file the deck, without passing through a
// position twice. Returns how many tips it took.
pub fn expect_tips_to_win(edit state: App, follow_tip: fn(edit App)) -> ignorable Size {
  var seen = Set<game.Layout>()
  while state.game.filed.size < 40 {
    expect seen.add(state.game.layout())
    follow_tip(edit state)
  }

  seen.size
}

test "undo takes back each move in turn, with its cutoff and its hold" (moves: List<Move>) {
  var state = dealt(1), earlier = List<Game>()
  for move in moves {
    if state.game.refusal(move) is none { earlier.push(state.game) }
    state.play(move)
  }

  while earlier.pop() is some(expected) {
    state.undo()
    expect state.game == expected
  }

  state.undo()
  expect state.notice == :nothing_to_undo and state.game == deals.opening_of(1)
}

test "undo goes back through a long sitting, with its retries and new deals" {
  var state = dealt(1), earlier = List<(DealNumber, Game)>()
  for step in 0..120 {
    earlier.push((state.deal.number, state.game))
    match step % 12 {
      3 => state.start(state.deal)
      11 => state.start(numbered(state.deal.number + 1))
      1 | 5 => state.play(:hold)
      else => state.play(:draw)
    }
  }

  while earlier.pop() is some(expected) {
    state.undo()
    expect (state.deal.number, state.game) == expected
  }

  state.undo()
  expect state.notice == :nothing_to_undo
}

// Tries moves at random, many of which are refused, and now and then undoes one or retries.
fn play_carelessly(edit state: App, edit rng: random.Rng) {
  for _ in 0..rng.below(300) {
    match rng.below(100) {
      0 => state.start(state.deal)
      1..=2 => state.undo()
      3..=7 => state.play(:draw)
      8..=9 => state.play(:hold)
      10..=19 => state.file()
      else => state.choose(rng.below(4))
    }
  }
}

fn expect_rescue_from_careless_play(deal: Frozen<Deal>) {
  var state = App.new(deal), rng = random.new(deal.number)
  for _ in 0..2 {
    play_carelessly(edit state, edit rng)
    before = copy state
    state = after_asking(state)
    expect state.game == before.game and state.history == before.history and state.hand is none
  }

  if state.notice is :way_back(moves) {
    var by_hand = copy state
    for _ in 0..moves {
      expect by_hand.game != deal.opening
      by_hand.undo()
    }

    state.accept()
    expect state == by_hand
  }

  expect_tips_to_win(edit state, (edit now) => {
    now = after_asking(now)
    expect now.notice is :tip(_)
    now.accept()
  })
}

test "after careless play, asking costs nothing, and the answers lead to a win" (
  number: DealNumber,
) {
  set_time_limit(120s)
  expect_rescue_from_careless_play(numbered(number))
}

test "the answers lead to a win with fewer holds too" {
  set_time_limit(120s)
  holds = each(0..=2)
  for _ in 0..8 { expect_rescue_from_careless_play(Deal.random(holds)) }
}

// The legal moves that one legal move would reverse.
fn harmless_moves(position: Game) -> List<Move> {
  var moves = List<Move>()
  for from in 0..4 {
    for count in 1..=position.columns[from].size {
      for to in 0..4 {
        var played = copy position
        played.play(shift(from, count, to)) catch _ { continue }
        played.play(shift(to, count, from)) catch _ { continue }
        moves.push(shift(from, count, to))
      }
    }
  }

  moves
}

test "harmless moves never cost a tip, whether or not the player asks along the way" {
  set_time_limit(120s)

  // With no holds, t's search misses many of these deals' wins.
  number = each(571, 949, 1054)
  var on_course = dealt(number, holds: 0), rng = random.new(number), detours = 0
  while detours < 4 {
    asked = after_asking(on_course)
    expect asked.notice is :tip(_)
    if not harmless_moves(on_course.game).is_empty() {
      asks_along_the_way = detours % 2 == 1
      var state = copy on_course
      for _ in 0..3 {
        if asks_along_the_way {
          state = after_asking(state)
          expect state.notice is :tip(_)
        }

        state.play(rng.choice(harmless_moves(state.game)) else panic("the last can be reversed"))
      }

      expect after_asking(state).notice is :tip(_)
      detours += 1
    }

    on_course = asked
    on_course.accept()
  }
}
