# Reviews

## 2027-01-08, at 0f730af
One bug was found. In the keys below, v is the down arrow, and spaces are only for reading.

### Bug: a deal is refused although the game itself wins it with even fewer holds
**Input.** `tmp/main --holds 1 239`, or `tmp/main --holds 2 648`.

**The right answer.** The deal starts. A hold needn't be spent, so a win with none is also a win with
one or two, and the game has such a win: with `--holds 0`, both deals start in about 10 ms, and t and
Enter file the deck. The ticket asks to play a named deal with fewer holds. NOTES.md excuses a refusal
where the deal can't be won or its win is "too hard to find", and these are neither.

**What it did.** After about a second, it exited with 2:

    wrong_century: no win found for deal 239 with --holds 1. Try more holds, or another deal.

So deal 239 can be played with 3, 2 or 0 holds, but not with 1. These keys win it with no hold, and end
in "with 2 holds to spare" under `--holds 2`:

    3f 12 13 1f 2f 31 43 1v4 41 34 13 41
    d 42 34 31 1f 1f 23 42 24 23 1v2 21 42 34 13 1f
    d d 32 43 31 3vv4 43 14 1f 21
    d 1f 42 4f 4f 3f 32 2f 2f 2f 2f 2f 13 13 13
    d 3f 4f 23 4v1 14 31 3v1 1v3 31 13 41 24 2f
    d 13 2f 1f 1f 1f 1f 1f 4f 4f 31 3f 3f 1f 3f 3f 1f 3f 13 21
    d 2f 4f 3f 3f 1f 1f

It accounts for over half of the refusals with one or two holds in the first 10,000 deals:
- 8 of the 11 with two holds: 648, 2496, 4897, 5633, 7176, 8779, 9049 and 9904.
- 23 of the 48 with one hold, such as 239, 444, 480, 712 and 1295.

The advice can point the wrong way too. Deal 8779 is refused with one hold, and again after "Try more
holds" with two, but starts at once with none. README.md says that the wins of refused deals take "a
longer search", which isn't so for these.

### Known gaps, for the owner to decide
- **Refusing deals at all.** The ticket doesn't ask for it (see the question in NOTES.md). A separate
  search of all 35,603 positions confirms that deal 8511 is lost with two holds. But a player gets the
  same message for that as for a deal that can be won.
- **A named deal's search can take over 600 MB.** `--holds 2 29199` took 638 MB and 1.6 s to be refused,
  with nothing shown meanwhile. That could hurt on a small machine.
- **t can miss a win that's one move from a tip.** With `--holds 0 949`, `32 43 42 43 2v4 t` says "No
  win found from here. Press Enter to undo 1 move, to where there is one." Yet `42` just moves the cards
  back, and the tips then win. README.md allows a miss, but a player may think that the move lost.
- **Keys, even Ctrl-C, wait while t looks back.** The longest wait in 490 careless games was 2 s.

### What was tried
All of it was with the built program, and nothing else went wrong.
- 97 games of 38,000 keys in all, on a terminal, with 0 to 3 holds. They mixed legal and refused moves,
  undo, retries, new deals, tips and the way back. After each key, the years, the number of ▸ marks,
  the holds, the draws, the count of tips and "Stuck" were compared with a separate model of the rules.
  No position's tip changed, and the tips won every game.
- Starting deals 1 to 30,000 with one and two holds, and 1 to 10,000 with none. None crashed, and
  README.md's counts of refused deals are right.
- Bad, missing, repeated and oddly spelled arguments, and no terminal.
- Windows from 1 by 1 to 500 by 200 during the quit question, pastes, broken UTF-8, Esc with a quick
  second key, Ctrl-Z and fg, four signals, and 1,500 new deals that were then all undone.
- A dead end too large to be announced wasn't reached. The largest of 14,000 that random play led to in
  the model had 936 positions.

## 2027-01-08, at 3c032a0
This review looked where the one above didn't, and found no new bug. The bug above is still there:
`--holds 1 239` and `--holds 2 648` are refused.

### Known gaps, for the owner to decide
- **A dead end that's too large to be announced can be reached.** In deal 126, these 31 moves empty the
  stock, and a separate search shows that none of the 20,908 positions from there lets a card be filed:

      43 h 42 31 32 23 h 34 31 32 13 3vv1 1vv3 d 42 24 h 21 1v2 d d 23 23 14 34 43 21 12 12 41 d

  The status line reports the rollover, and after Esc it says "Build each suit from late to early…",
  so a player may go on with a lost game. README.md allows that, and t does give the way back. It
  should be rare: a search that aimed for such dead ends found them in 4 of 413 deals. The largest, in
  deal 38, has 241,060 positions.
- **Playing on in such a dead end makes t slow.** After 100 more moves in deal 38's, t took 9.7 s and
  163 MB, with nothing on the screen to say that it was looking. That's within the fifth of a second a
  move that the ticket for tips allows, but well over the 2 s above.

### What was tried
All of it was with the built program.
- **Long columns.** 60 games that piled up to 30 cards in a column, with scrolling, resizing, lifting
  and the rules page between moves. In 21,800 screens, the boxes, years, ▸, ↻, highlights, ▼, ↑ and
  "↓ more" matched a separate model. So did the reports of runs that broke or fell into order.
- **The limit for "Stuck".** Ten dead ends of 4,785 to 17,442 positions were all announced. The move into
  each of those, and into the four larger ones, took at most 40 ms. The way back and the tips then won.
- **A number's cards.** 300 deals from across the range have the same columns and stock as in builds of
  382e405 and 279c2ae, from before tips and before `--holds`.
- **High numbers.** 30,000 deals above 30,000 were each dealt within 140 ms. With no holds, 76 of the
  last 3,000 were refused, which is about README.md's rate, and none crashed.
- **Long sessions.** After 20,000 draws and retries, and after 200 random deals won by tips with no
  holds, a key took under 6 ms, and memory stayed under 50 MB. Each of those 200 deals could be started
  again by its number, with the same opening.
- **Other terminals.** Nine settings of TERM, NO_COLOR, COLORTERM and LANG=C; redirected input and
  output; closing the terminal in mid-game; capital letters; keypad, function and Ctrl keys; and mouse
  reports and terminal replies that contain the game's keys.
