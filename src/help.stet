// The rules and the keys. They have to fit the smallest window that the game accepts, and leave a
// row for the question that q asks.
import ./game { Holds }

table hold_rule(holds: Holds) -> Str {
  0 => "You're playing without holds, so every draw moves the cutoff."
  1 => "Once a deal, you can draw without moving the cutoff."
  2 => "Twice a deal, you can draw without moving the cutoff."
  3 => "Three times a deal, you can draw without moving the cutoff."
}

pub fn page(holds: Holds) -> Text {
  """
    HOW TO PLAY

    File all 40 cards. The office calendar stores only two digits of each year,
    and guesses the century: no year is earlier than the cutoff.

    BUILD  A card goes on any later year of its suit, or on an empty column.
           A run moves as one, but only if it's in order right now.
    FILE   An uncovered card can be filed if it's the earliest ▸ left in its
           suit. Cards that are still in the stock count too.
    DRAW   Each column gets a card, and the cutoff moves on 20 years. The
           oldest cards ↻ jump a century where they lie, so runs break, and a
           buried card can stop holding up its suit.
    HOLD   {hold_rule(holds)}

    1-4    lift a run, then place as much of it as fits     Esc  put it back
    ↑ ↓    lift more or fewer, or scroll a long column      f    file a card
    d      draw               h  hold and draw              u    undo
    r      retry this deal    n  new deal                   q    quit
    t      get a tip, or the way back to a win            Enter  follow it

    Every deal can be won. Press ? or Esc to go back to it.
    """
}
