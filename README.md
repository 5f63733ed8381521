# The Wrong Century Patience
A game of patience for the terminal. An old office calendar stores only two digits of each year, and
guesses the century from a cutoff. Each draw advances the cutoff, so the oldest cards suddenly become
the newest, right where they lie.

    before a draw      after it
    ╭─♠ 2001 ─╮        ╭─♠ 2001 ─╮
    │ ♠ 1981  │        │▸♠ 1981 ↻│
    │▸♠ 1961 ↻│        ╭─♠ 2061 ─╮    the run has broken, and 1981 is now due
    │  file!  │        ╭─♥ 2033 ─╮    the card that was drawn
    ╰─────────╯        │         │
                       ╰─────────╯

## Running it
    stet build
    tmp/main                # a random deal
    tmp/main 1              # deal 1, which is the same every time; they go up to 999999
    tmp/main --holds 2 1    # the same cards, with two holds in place of three

It needs a terminal of at least 79 by 22. When you leave, it prints a line such as "That was deal
19635.", so that you can try a random deal again. Nothing is saved.

## Playing
File all 40 cards. There are four suits, each with a card for every decade.

- **Build.** A card goes on any later year of its suit, or on an empty column. A run, which is drawn
  as one box, moves together only if it's in order right now.
- **File.** An uncovered card can be filed if it's the earliest left in its suit, counting those in
  the stock. It's marked ▸.
- **Draw.** Each column gets a card, and the cutoff, which starts at 1950, moves on 20 years. The
  cards marked ↻ jump a century. There are seven draws.
- **Hold.** Up to three of those draws can leave the cutoff where it is.

Once the stock is empty, the status line says "Stuck" if no shifting of cards would let another be
filed. It looks through up to 20,000 positions, and says nothing of a dead end that has more.

Press t for a tip. If it finds a win, it gives the first move and marks its cards with ◄, and Enter
plays it. Keep following the tips and you'll win. If it finds none, it offers the way back: Enter then
undoes your moves as far as the latest position where it does find one. It can see the stock, and it
may miss a win, since it gives up on a position after trying 20,000 positions from it, or all that
there are. But a move that one legal move would reverse never costs you your tip: at worst, the tip is
to move the cards back. The title bar counts the positions of this deal where t has answered.

A long way back can take some seconds, while the status line says "Looking for a win…". Ctrl-C still
quits at once. Other keys wait for the answer, and then act in order.

| Key | What it does |
|-|-|
| 1 to 4 | Lift a column's run, and then place as much of it as fits |
| ↑ ↓ | Lift more or fewer cards. With none lifted, scroll a long column |
| Esc | Put the lifted cards back |
| f | File the lifted column's last card, or else the leftmost card that can be filed |
| d, h | Draw, or hold and draw |
| t | Ask for a tip, or the way back |
| Enter | Play the tip, or take the way back |
| u, r, n | Undo, retry this deal, or start a new one |
| ? | Show the rules |
| q | Quit. If the game is unfinished and has something to undo, it asks: y quits, and any other key plays on |
| Ctrl-C | Quit without asking |

## Playing with fewer holds
`--holds N` begins each deal with 0, 1, 2 or 3 holds, through retries and new deals, until you quit. It
goes before or after the deal's number, or without one. A number has the same cards whatever the
holds, and the tips keep to your limit.

Every deal can be won with three holds, but some can't with fewer. A random deal is always one that
can. If you name a deal, the game looks for a win in up to 200,000 positions, and then does the same
with each smaller number of holds, since a hold needn't be spent. That's how deal 239 starts with one
hold: its tips win without it. If the game finds no win, it says so and exits with 2:

    wrong_century: no win found for deal 8511 with --holds 0. Try more holds, or another deal.

Of the first 10,000 deals, that refuses 3 with two holds, 25 with one and 280 with none. Some of those
do have a win, which takes a longer search.

## What's proved
The proofs cover what each action does to the game, and when the status line's message is a win or
"Stuck". They don't cover the command line, the keyboard or the drawing, and they don't rule out a
crash or a search that never ends.

- **Years.** A card's year is the one year that ends in its two digits and falls in the hundred years
  from the cutoff. No two cards share a year. A card that rolls over jumps exactly a century, past
  every card that doesn't.
- **Moves.** A move is accepted exactly when the rules above allow it, by those years, and does just
  what they say. If it's refused, the reason is true. Its wording is only tested.
- **Lifting.** Whatever is lifted is in order right now. Lifting takes the whole run, which can be
  cut down a card at a time, and placing moves as many of those cards as fit. Filing takes the lifted
  column's last card, or else the leftmost that can be filed.
- **Draws.** A rollover never moves a card: after a draw, each column is as it was, with one card
  added. Each draw costs either 20 years or one of the deal's holds.
- **Holds.** A deal begins with just the holds that were asked for, and no move, tip, undo, retry or
  new deal gives more than that. Its opening columns and its stock are the same as with three. A
  deal that you can name with fewer holds is never refused with more.
- **The deck.** Each of the 40 cards is always in just one place, and there's no other card. The game
  is won, and the status line says so, exactly when all 40 are filed.
- **Undo.** Apart from undo, the way back, a retry and a new deal, the game changes only by a legal
  move. Undo takes back each move, retry and new deal exactly, from the latest to the first. A refused
  move changes neither the game nor what undo would bring back.
- **Stuck.** The status line never says "Stuck" in a game that legal moves could still win. The game
  finds a dead end only if the stock is empty and no moves would let another card be filed. When it
  finds one, it says so, unless the status line is busy with lifted cards, a refusal, t's search or
  its answer, or the question about quitting.
- **Tips.** A tip is a legal move, and Enter plays exactly that. Following the tips files the deck,
  and never passes through a position twice. That rests on a check as you play: each win is replayed
  under the real rules before any tip is taken from it. A position's tip is never lost or changed.
- **Asking.** In an unfinished game, t gives a tip or the way back, and in a won game it does nothing.
  It puts lifted cards back, and changes neither the game nor what undo would bring back. The deal's
  count of tips goes up by one the first time that you ask in a position, and nothing else changes it.
  With no tip or way back on offer, Enter does nothing. t looks in steps of at most one search, each
  of which answers or rules out one more of your positions. That the steps go on until it has answered
  is only tested.
- **The way back.** It's offered only where no win has been found, though there may still be one. It
  undoes your moves as far as the latest position that has a tip, and never undoes a retry or a new deal.
  The move that you made from there is never one that a single legal move would reverse.
- **Quitting.** A request to quit is granted at once exactly when the game is won or has nothing to
  undo. Otherwise you're asked first, and playing on leaves everything as it was.
- **Marks.** The code that picks the cards for ▸, for ↻ and for a highlighted century picks the ones
  that are due, that the next draw would roll over, and that the draw just made did roll over.

**Checked at every deal:** that it can be won, with the holds that it begins with. A solver finds a
win, which is replayed under the real rules before you see the cards. It's proved that no deal skips
this check, that passing it means that legal moves can file the deck, and that no number is refused
with three holds. That the solver finds such a shuffle for each number is only tested, on some
numbers. With fewer holds, a refusal doesn't mean that the deal is lost, only that no win was
found. The solver can see the stock, so you may need undo to match it.

**Only tested:**
- Which action each key takes, and that the rules page and a small window take no moves.
- That no single key but Ctrl-C ends a game in progress, and that any key but y, Y and Ctrl-C just
  withdraws the question. Both are tried with every ASCII key, the arrows and a few others.
- All that the screen shows. After each key of several games, which reach every cutoff, the years,
  boxes, marks and highlights in the columns and the sidebar are compared with a slow model. So are
  the cards that the status line names. Its other wording, and scrolling, are tested on examples.
- That the search does find each dead end of up to 20,000 positions.
- That wins are found with fewer holds, on some deals.
- That t finds the wins that it should, and looks at each position on the way back. Its search agrees
  with a slow model late in a game, and finds a win that takes over 19,500 positions.
- That moves which can be reversed keep a tip that t would have given, had you asked before them.
- That how fast you type while t is looking changes nothing, with random keys, pauses and resizes.
  That its message and Ctrl-C each take under half a second is tested on one long way back.
- That starting or refusing a deal takes under 250 MB and five seconds, on some of the hardest known.
- The words of t's answers, the ◄ marks and the count in the title bar, and which keys withdraw an
  answer. Whole games are won by t and Enter, and each tip is compared with what Enter then does.
- The suits' colors, on terminals with 16 colors and with more.
- The deal number and the holds on the command line and in the parting line, the exit codes, the
  message for redirected input or output, and restoring the terminal.

**Timed by hand:** a tip usually takes under 10 ms. The slowest position that a search for slow ones
found took 133 ms to give up on, and the way back may spend that on each move that it looks through.
A way back of 52 moves in a large dead end took 2.6 s. "Looking for a win…" came after 50 ms, and
Ctrl-C took under 100 ms. With fewer holds, most deals start in about 10 ms. Of the first 30,000, with
0, 1 and 2 holds, the slowest took 1.3 s to start or be refused, and the largest took 110 MB.
