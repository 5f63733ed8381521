# The Wrong Century Patience
A game of patience for the terminal. An old office calendar stores only two digits of each year, and
guesses the century from a cutoff. Each draw advances the cutoff, so the oldest cards suddenly become
the newest, right where they lie.

    before a draw      after it
    ╭─♠ 2001 ─╮        ╭─♠ 2001 ─╮
    │ ♠ 1981  │        │▸♠ 1981 ↻│
    │▸♠ 1961 ↻│        ╭─♠ 2061 ─╮    the run has broken, and 1981 is now due
    │  file!  │        ╭─♥ 2033 ─╮    the card that was drawn
    ╰─────────╯        │         │
                       ╰─────────╯

## Running it
    stet build
    tmp/main        # a random deal
    tmp/main 1      # deal 1, which is the same every time; they go up to 999999

It needs a terminal of at least 79 by 22.

## Playing
File all 40 cards. There are four suits, each with a card for every decade.

- **Build.** A card goes on any later year of its suit, or on an empty column. A run, which is drawn
  as one box, moves together only if it's in order right now.
- **File.** An uncovered card can be filed if it's the earliest left in its suit, counting those in
  the stock. It's marked ▸.
- **Draw.** Each column gets a card, and the cutoff, which starts at 1950, moves on 20 years. The
  cards marked ↻ jump a century. There are seven draws.
- **Hold.** Up to three of those draws can leave the cutoff where it is.

| Key | What it does |
|-|-|
| 1 to 4 | Lift a column's run, and then place as much of it as fits |
| ↑ ↓ | Lift more or fewer cards. With none lifted, scroll a long column |
| Esc | Put the lifted cards back |
| f | File the lifted column's last card, or else the leftmost card that can be filed |
| d, h | Draw, or hold and draw |
| u, r, n | Undo, retry this deal, or start a new one |
| ?, q | Show the rules, or quit |

## What's proved
- A card's year is the one year that ends in its two digits and falls in the hundred years from the
  cutoff. A card that rolls over jumps exactly a century, past every card that doesn't.
- A move is accepted exactly when the rules above allow it, by those years, and does just what they
  say. Whatever is lifted is in order right now.
- A rollover never moves a card: after a draw, each column is as it was, with one card added.
- No move loses or doubles a card, and a game counts as won only when all of its cards are filed.
- Each draw costs either 20 years or one of the three holds.
- A refused move leaves the game as it was. Any other is remembered, and undo restores the position
  that was remembered last.

**Checked at every deal:** that it can be won. A solver finds a win, which is replayed under the
real rules before you see the cards. The solver can see the stock, so you may need undo to match it.

**Only tested:** that the deck has the right 40 cards, which move each key makes, all that the screen
shows (including the year printed on each card), retry and new deals, the notice that you're stuck,
and restoring the terminal.
