# The Wrong Century Patience
A game of patience for the terminal. An old office calendar stores only two digits of each year, and
guesses the century from a cutoff. Each draw advances the cutoff, so the oldest cards suddenly become
the newest, right where they lie.

    before a draw      after it
    ╭─♠ 2001 ─╮        ╭─♠ 2001 ─╮
    │ ♠ 1981  │        │▸♠ 1981 ↻│
    │▸♠ 1961 ↻│        ╭─♠ 2061 ─╮    the run has broken, and 1981 is now due
    │  file!  │        ╭─♥ 2033 ─╮    the card that was drawn
    ╰─────────╯        │         │
                       ╰─────────╯

## Building and running it
    stet build
    tmp/main                # a random deal
    tmp/main 1              # deal 1, which is the same every time; they go up to 999999
    tmp/main --holds 2 1    # the same cards, with two holds in place of three

It needs a terminal of at least 79 by 22. When you leave, it prints a line such as "That was deal
19635.", so that you can try a random deal again. Nothing is saved.

## The rules
You win by filing all 40 cards. There are four suits, each with a card for every decade. Twelve cards
begin in four columns, and the rest are in the stock.

- **Build.** A card goes on any later year of its suit, or on an empty column. A run, which is drawn
  as one box, moves together only if it's in order right now.
- **File.** An uncovered card can be filed if it's now the earliest left in its suit, counting those
  in the stock. That card is due, and it's marked ▸.
- **Draw.** Each column gets a card, and the cutoff, which starts at 1950, moves on 20 years. The
  cards marked ↻ jump a century. There are seven draws.
- **Hold.** Up to three of those draws can leave the cutoff where it is.

## A first game
Run `tmp/main 1`, and press these keys.

1. Press `f`. It files ♦ 1958, the earliest diamond, from the end of column 1.
2. Press `3` to lift ♠ 1971 from column 3, and then `2` to place it on ♠ 1981 in column 2.
3. Press `d` to draw. The cutoff moves to 1970, so ♦ 1968 becomes ♦ 2068, and is no longer in order
   on ♦ 2038. The status line says "1950–1969 rolled over to 2050–2069. 1 run broke."
4. Press `u` to undo the draw, and then `f` to file ♦ 1968 while it's still early.
5. Press `t`. It says "Tip: move 2 cards from column 4 to column 3. Press Enter to play it."

Play on by yourself, or press Enter and `t` in turn until the deck is filed. Then press `q` to quit.

## The keys
| Key | What it does |
|-|-|
| 1 to 4 | Lift a column's run, and then place as much of it as fits |
| ↑ ↓ | Lift more or fewer cards. With none lifted, scroll a long column |
| Esc | Put the lifted cards back |
| f | File the lifted column's last card, or else the leftmost card that can be filed |
| d, h | Draw, or hold and draw |
| t | Ask for a tip, or the way back |
| Enter | Play the tip, or take the way back |
| u, r, n | Undo, retry this deal, or start a new one |
| ? | Show the rules |
| q | Quit. If the game is unfinished and has something to undo, it asks: y quits, and any other key plays on |
| Ctrl-C | Quit without asking |
| Ctrl-L | Draw the whole screen again |
| Ctrl-Z | Suspend the game. The shell's `fg` brings it back as it was |

## When you need help
Once the stock is empty, the status line says "Stuck" if no shifting of cards would let another be
filed. It looks through up to 20,000 positions, and says nothing of a dead end that has more.

Press t for a tip. If it finds a win, it gives the first move and marks its cards with ◄, and Enter
plays it. Keep following the tips and you'll win. If it finds none, it offers the way back: Enter then
undoes your moves as far as the latest position where it does find one. The title bar counts the
positions of this deal where t has answered.

t can see the stock, but it may miss a win, since it gives up on a position after trying 20,000
positions from it. Even so, a move that one legal move would reverse never costs you your tip. At
worst, the tip is to move the cards back.

A long way back can take some seconds, while the status line says "Looking for a win…". Ctrl-C still
quits at once. Other keys wait for the answer, and then act in order.

## Playing with fewer holds
`--holds N` begins each deal with 0, 1, 2 or 3 holds, through retries and new deals, until you quit. It
goes before or after the deal's number, or without one. A number has the same cards whatever the
holds, and the tips keep to your limit.

Every deal can be won with three holds, but some can't with fewer. A random deal is always one that
can. If you name a deal, the game looks for a win in up to 200,000 positions, and then does the same
with each smaller number of holds, since a hold needn't be spent. That can take a few seconds. If it
finds no win, it refuses the deal:

    wrong_century: no win found for deal 8511 with --holds 0. Try more holds, or another deal.

Of the first 10,000 deals, it refuses 3 with two holds, 25 with one and 280 with none. Some of those
do have a win, which takes a longer search.

## What's proved
`stet prove` shows that the game's actions always keep these rules. It doesn't cover the keyboard, the
drawing or the command line.

- **Years.** A card's year is the one with its two digits in the hundred years from the cutoff.
- **Moves.** A move is accepted exactly when the rules allow it, by those years, and does just what
  they say. A rollover never moves a card, and whatever is lifted is in order right now.
- **The deck.** No card is lost or doubled, and the game is won exactly when all 40 are filed.
- **Deals.** You never get more holds than you asked for, and a number has the same cards whatever the
  holds. No deal is refused with three holds, or with more holds than it can be played with.
- **Undo.** It takes back each move, retry and new deal exactly, and a refused move costs nothing.
- **Stuck.** The status line's message is never "Stuck" in a game that could still be won.
- **Tips.** Asking leaves the game as it was, Enter plays exactly the tip, and a position's tip is
  never lost or changed.
- **The way back.** It ends at the latest position that has a tip, and never undoes a retry or a new
  deal. The move that you made from there is never one that a single move would reverse.
- **Quitting.** A request to quit asks first exactly when an unfinished game has something to undo.

Two more rules are checked as you play: that every deal you're given can be won, and that following
the tips wins without passing through a position twice. Each win that a search finds is replayed under
the real rules before it's used. It's proved that no deal or tip skips that check, and that it's enough.

## What's only tested
`stet test --scripts` tries the rest on examples, on random play and against slow models.

- Each key takes the right action, however fast you type, and no single key but Ctrl-C ends a game in
  progress.
- The screen shows the right years, boxes, marks, colors and messages.
- The searches find the wins and the dead ends that they should, and t goes on until it has answered.
- Moves that can be reversed keep a tip that you hadn't yet asked for.
- The first 100 deals stay the same from one version to the next.
- The command line, the parting line and the exit codes are right, and the terminal is put back.
- The game doesn't crash or hang, and it keeps to the limits on time and memory in NOTES.md.
