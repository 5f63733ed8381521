// The state of the interface, and what the player can do to it. asking.stet has t and Enter.
part app_rules, asking, asking_rules

import ./cards { Card, Cutoff }
import ./dead_ends { is_dead_end }
import ./deals { Deal, DealNumber }
import ./deep_search { deep_win }
import ./game { Column, Game, Move, Refusal, Shift, column_count, follows, is_legal, is_outcome }
import ./quick_search { has_quick_win }
import ./tips { Book, search_for_tip }

// The cards that the player has lifted. They stay in their column until they're placed.
pub data Hand { column: Column, count: Size }

// What the last key did.
pub type Notice =
  | quiet
  | refused(Move, Refusal)
  | nothing_to_lift(Column)
  | nothing_to_file
  | filed(Card)
  | drew(from: Cutoff)
  | held
  | undone
  | nothing_to_undo
  | dealt
  | tip(Move)
  | way_back(moves: Size)

pub fn Notice.is_refusal(self) -> Bool {
  self is :refused(_, _) | :nothing_to_lift(_) | :nothing_to_file | :nothing_to_undo
}

pub fn Notice.is_answer(self) -> Bool { self is :tip(_) | :way_back(_) }

data Snapshot { deal: Frozen<Deal>, game: Game }

pub type App {
  pub readonly deal: Frozen<Deal>,
  pub readonly game: Game,
  // The view runs several times for each key, which is too often to search for a dead end.
  pub readonly is_stuck: Bool,
  pub readonly hand: Hand? = none,
  pub readonly notice: Notice = :quiet,
  // Whether t has yet to answer. Until it does, controls.stet keeps calling `ask`, and makes the
  // other keys wait.
  pub readonly is_looking: Bool = false,
  pub readonly shows_help: Bool = false,
  // This isn't a Notice, since the notice has to come back if the player plays on.
  pub readonly asks_to_quit: Bool = false,
  // How many rows the player has scrolled up, in columns that are too long for the window.
  pub readonly scroll: Size = 0,
  // The state is copied at every key, so the snapshots are shared between the copies.
  history: List<Frozen<Snapshot>> = [],
  // These are shared too. Each deal has its own, so a random one can't change another's tips.
  books: Map<DealNumber, Frozen<Book>> = Map(),
}
  // The search's verdict can't outlast the position that it was about.
  claim @is_stuck == is_dead_end(@game)

  // Whatever is lifted is in order right now.
  claim if @hand is some(hand) { 1 <= hand.count <= @game.run_size(hand.column) }

  // A rollover is reported only from the cutoff that the last draw left behind.
  claim if @notice is :drew(from) { from + 20 == @game.cutoff }

  // A refusal is true of the game as it stands, so it can't outlast the position that it was about.
  claim is_true_refusal(self)

  // The card that's reported as filed is the one that was filed last.
  claim if @notice is :filed(card) { @game.filed.last() == card }

  // An answer is the book's, so it can't outlast the position that it was about either.
  claim is_true_answer(self)

  // A move that one legal move would reverse never costs the player a tip.
  claim blames_no_harmless_move(self)

  // Each position is its deal's opening, or comes after an unfinished one of the same deal.
  claim comes_after(@history, @history.size, @deal, @game)
  claim every at in 0..@history.size {
    comes_after(@history, at, @history[at].deal, @history[at].game)
  }

  // Every position, whether on the table or remembered, is from a deal with the holds asked for.
  claim @game.holds_at_start == @holds()
  claim every before in @history {
    before.game.holds_at_start == @holds() and before.deal.opening.holds_at_start == @holds()
  }

  claim every method { @holds() == (old self).holds() }

  // Nothing is drawn and no key is read during an action, so it has time for just one search for a
  // win.
  claim every method { search_for_tip.calls.size <= 1 and deep_win.calls.size <= 1 }

  // Only asking changes the tips that are known or their count, or starts or stops the looking.
  claim every method except [ask] {
    identical(@books, old @books) and @is_looking == old @is_looking
  }

  // Short of undo or a fresh start, the game changes only by a legal move, which can be undone.
  claim every method except [undo, rewind, accept, start] {
    costs_nothing(old self, self)
      or (follows(old @game, @game) and @deal == old @deal and is_remembered(old self, self))
  }

  // Choosing what to lift, or where to look, isn't a move.
  claim every method except [undo, rewind, accept, start, play, choose, file] {
    costs_nothing(old self, self)
  }

pub fn App.new(deal: Frozen<Deal>) -> App {
  claim result.deal == deal and result.game == deal.opening
  claim result.hand is none and result.history.is_empty()

  App { deal, game: deal.opening, is_stuck: is_dead_end(deal.opening) }
}

// How many holds each deal begins with.
pub fn App.holds(self) -> game.Holds { @deal.opening.holds_at_start }

// Lifts this column's run, or places the lifted cards on it.
pub fn App.choose(edit self, column: Column) {
  claim match old @hand {
    none => costs_nothing(old self, self) and holds_whole_run(self, column)
    some(hand) if hand.column == column => costs_nothing(old self, self) and @hand is none
    some(hand) => @hand is none
      and is_played_if_legal(old self, :shift(longest_shift(old @game, hand, column)), self)
  }

  hand = @hand else return @lift(column)
  if hand.column == column { return @put_back() }
  @play(:shift(longest_shift(@game, hand, column)))
}

fn App.lift(edit self, column: Column) {
  count = @game.run_size(column)
  (@notice, @scroll) = (:quiet, 0)
  if count > 0 { @hand = Hand { column, count } } else { @notice = :nothing_to_lift(column) }
}

// Moves as many of the lifted cards as fit. If none do, this is a shift of one card, to be refused.
pub fn longest_shift(position: Game, hand: Hand, to: Column) -> Shift {
  claim result.from == hand.column and result.to == to and 1 <= result.count <= max(hand.count, 1)
  claim every count in 1..=hand.count {
    if can_place(position, hand, count, to) {
      is_legal(position, :shift(result)) and count <= result.count
    }
  }

  for count in reverse 2..=hand.count {
    shift = Shift { from: hand.column, count, to }
    if position.refusal(:shift(shift)) is none { return shift }
  }

  Shift { from: hand.column, count: 1, to }
}

pub fn App.put_back(edit self) {
  claim @hand is none

  (@hand, @notice) = (none, :quiet)
}

pub fn App.lift_more(edit self) {
  claim @hand == (old @hand).map(hand => {
    Hand { ..hand, count: min(hand.count + 1, @game.run_size(hand.column)) }
  })

  if @hand is some(hand) and hand.count < @game.run_size(hand.column) {
    @hand = Hand { ..hand, count: hand.count + 1 }
  }
}

pub fn App.lift_fewer(edit self) {
  claim @hand == (old @hand).map(hand => Hand { ..hand, count: max(hand.count - 1, 1) })

  if @hand is some(hand) and hand.count > 1 { @hand = Hand { ..hand, count: hand.count - 1 } }
}

pub fn App.scroll_by(edit self, rows: Int, limit: Size) {
  @scroll = (min(@scroll, limit) + rows).clamp(0, limit)
}

pub fn App.toggle_help(edit self) { @shows_help = not @shows_help }

// Returns whether to quit at once. If that would throw away a game in progress, it asks instead.
pub fn App.quit_or_ask(edit self) -> Bool {
  claim result == (cards.is_whole_deck(@game.filed) or @history.is_empty())
  claim self == App { ..old self, asks_to_quit: not result }

  @asks_to_quit = not @game.is_won() and not @history.is_empty()
  not @asks_to_quit
}

// Withdraws the question.
pub fn App.play_on(edit self) {
  claim self == App { ..old self, asks_to_quit: false }

  @asks_to_quit = false
}

// Files from the lifted column, or else from the first column that has a card to file.
pub fn App.file(edit self) {
  claim if old @hand is some(hand) {
    is_played_if_legal(old self, :file(hand.column), self)
  } else {
    files_leftmost(old self, self)
  }

  claim @hand is none

  if @hand is some(hand) { return @play(:file(hand.column)) }
  for column in 0..column_count {
    if @game.refusal(:file(column)) is none { return @play(:file(column)) }
  }

  @notice = :nothing_to_file
}

pub fn App.play(edit self, move: Move) {
  claim is_played_if_legal(old self, move, self) and @hand is none
  claim (@notice is :drew(_)) == (move is :draw and is_legal(old @game, move))

  before = Snapshot { deal: @deal, game: @game }
  (@hand, @scroll) = (none, 0)
  @game.play(move) catch reason {
    @notice = :refused(move, reason)
    return
  }

  @notice = match move {
    :shift(_) => :quiet
    :file(_) => :filed(@game.filed[@game.filed.size - 1])
    :draw => :drew(before.game.cutoff)
    :hold => :held
  }

  @is_stuck = is_dead_end(@game)
  @history.push(Frozen.of(before))
}

// Starts a deal from its beginning. This can be undone too, so a slip of the finger loses nothing.
pub fn App.start(edit self, deal: Frozen<Deal>) {
  proved require deal.opening.holds_at_start == @holds()
  claim @deal == deal and @game == deal.opening and @hand is none
  claim is_remembered(old self, self)

  @history.push(Frozen.of(Snapshot { deal: @deal, game: @game }))
  (@deal, @game, @hand, @notice) = (deal, deal.opening, none, :dealt)
  @is_stuck = is_dead_end(@game)
  @scroll = 0
}

pub fn App.undo(edit self) {
  claim if (old @history).last() is some(before) {
    @game == before.game and @deal == before.deal and @history + [before] == old @history
  } else {
    costs_nothing(old self, self)
  }

  claim @hand is none

  if @history.is_empty() {
    (@hand, @scroll, @notice) = (none, 0, :nothing_to_undo)
  } else {
    @rewind(1)
  }
}

// This doesn't undo the moves one by one, since each would cost a search for a dead end.
fn App.rewind(edit self, moves: Size) {
  require 1 <= moves <= @history.size
  claim is_rewound(old self, moves, self)

  before = @history[@history.size - moves]
  @history.truncate(@history.size - moves)
  (@deal, @game, @hand, @notice) = (before.deal, before.game, none, :undone)
  @is_stuck = is_dead_end(@game)
  @scroll = 0
}

// Whether the last key changed this card's century.
pub fn App.has_just_rolled(self, card: Card) -> Bool {
  claim result == (@notice is :drew(from) and card.year(from) != card.year(@game.cutoff))

  @notice is :drew(from) and card.rolls_over(from, @game.cutoff)
}
