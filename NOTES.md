# Notes

## Open questions about the spec
None.

## Rules that must always hold
1. The year on a card is the one that the cutoff gives it now, and it's the year that every move is
   judged by.
2. A rollover never moves a card.
3. I can lift a run only if it's in order right now, and a legal move is never refused.
4. No card is lost or doubled, and I win only when the whole deck is filed.
5. Every draw advances the cutoff unless I spend a hold, and I never get more holds in a deal than I
   asked for, by any key or tip.
6. A move that's refused costs me nothing, and undo puts everything back.
7. Every deal that I'm given can be won, with the holds that it begins with.
8. No single key but Ctrl-C ends an unfinished game that has something to undo, and playing on after
   the question costs me nothing.
9. I'm never told "Stuck" in a game that I can still win, and I am told at every dead end of up to
   20,000 positions, unless lifted cards, a refusal, t or the question has the status line.
10. Once I've been given a tip, pressing Enter and t in turn always wins the game, by legal moves, and
    never passes through a position twice.
11. In an unfinished game, t always gives a tip or the way back. The way back always ends at a position
    that has a tip, and never undoes a retry or a new deal.
12. Asking changes no card, cutoff or hold, and nothing that undo would bring back.
13. Once a position has had a tip, it has one whenever I come back to it, until I quit.
14. A number never stands for different cards, whatever the holds.
15. A deal that I can play with fewer holds is never refused with more.
16. A move that one legal move would reverse never costs me my tip. Nor do several in a row, whether
    or not I asked along the way.
17. Apart from Ctrl-C, how fast I type while t is looking never changes the game or t's answers.

## Other rules that a player would notice
- A card goes on a later one only if their suits match.
- The card that's due is the earliest unfiled one of its suit, by today's cutoff, counting the stock.
  So a rollover changes which card is due, and what's already filed never blocks a suit.
- A draw moves the cutoff 20 years.
- A hold is a draw that leaves the cutoff where it is. There are three to a deal, or the 0 to 3 that
  `--holds` gives, through retries and new deals until I quit.
- With fewer than three holds, a deal that I name is refused if no win is found with that many or any
  fewer, whether it's lost or its win is too hard to find. A line on standard error says so, and the
  screen isn't taken over. A random deal is never refused: numbers are drawn until one has a win
  that's quick to find.
- Starting or refusing a deal takes under 250 MB, and about five seconds at most.
- The sidebar has a circle for each hold that the deal began with, and the rules page gives that number.
- A draw is allowed at any time, even with an empty column. The stock is gone through only once.
- Nothing is filed automatically, since a card may be more use on the table after it rolls over.
- A filed card comes back only by undo.
- Undo has no limit, and goes back through retries and new deals, so neither asks first.
- Nothing is saved, for now.
- q quits at once if the game is won or there's nothing to undo. Otherwise it asks first: on the
  status line, below the rules, or in place of the notice that the window is too small.
- y or Y answers the question by quitting. Any other key but Ctrl-C, even q or Ctrl-Z, withdraws it
  and does nothing else. Resizing leaves it standing, and so does a paste, or a key that the
  terminal library doesn't know, such as the keypad's 5 without Num Lock.
- Ctrl-C never asks.
- After quitting or Ctrl-C, a line such as "That was deal 19635." on standard output names the deal
  that was on the table. With fewer than three holds, it's "That was deal 20, with 2 holds.", by how
  many the deal began with. Nothing is printed after a signal.
- A refused move puts the lifted cards back, and says why.
- The cards that the last draw rolled over have their century highlighted until the next action.
- A dead end is a position where the stock is empty and no shifting of cards would let another be
  filed. With over 20,000 positions to try, it isn't announced.
- With 16 colors, ♠ is blue, ♥ red, ♣ green and ♦ yellow. With more, they're hues from the palette
  of 256.
- Lifting, a move, undo, a fresh start or t scrolls long columns back to their uncovered ends.
- For tips and their count, a position is the columns, the stock, the cutoff and the holds. The order
  in which cards were filed doesn't matter.
- A position's tip never changes. The same deal and keys always give the same answers, whatever was
  asked in other deals.
- t puts any lifted cards back, and names no card in the stock. In a won game it does nothing.
- t's answer takes the place of the status line's message, even "Stuck". Scrolling, resizing, the
  rules page and the quit question leave it standing. Esc, lifting, any move (even a refused one), u,
  r and n withdraw it. With no answer standing, Enter does nothing.
- If a win that t finds while looking back passes through a later position, that one has a tip too.
  So the way back ends there, or t gives a tip after all if it's the position on the table.
- Where t finds no other win after a move that can be reversed, its tip is to move the cards back. The
  way back can end at such a position.
- Within half a second of t, the status line has its answer or "Looking for a win…".
- Keys that are pressed while t is looking, even Ctrl-Z, wait until it has answered, and then act in
  order. Each goes by the size that the window had when it was pressed. Ctrl-C doesn't wait: it ends
  the game within half a second, and drops the keys that are waiting.
- The rules page and a small window ignore both t and Enter.
- A window that's too small takes no moves until it's enlarged.
- It exits with 0 after quitting, 130 after Ctrl-C, 1 without a terminal or with its input or output
  redirected, and 2 for a bad deal number, a bad or missing number of holds, or a deal that's refused.
