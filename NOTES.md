# Notes

## Rules that must always hold
1. The year on a card is the one that the cutoff gives it now, and it's the year that every move is
   judged by.
2. A rollover never moves a card.
3. I can lift a run only if it's in order right now, and a legal move is never refused.
4. No card is lost or doubled, and I win only when the whole deck is filed.
5. Every draw advances the cutoff unless I spend a hold, and I never get more holds in a deal than I
   asked for, by any key or tip.
6. A move that's refused costs me nothing, and undo puts everything back.
7. Every deal that I'm given can be won, with the holds that it begins with.
8. No single key but Ctrl-C ends an unfinished game that has something to undo, and playing on after
   the question costs me nothing.
9. I'm never told "Stuck" in a game that I can still win, and I am told at every dead end of up to
   20,000 positions, unless lifted cards, a refusal, t or the question has the status line.
10. Once I've been given a tip, pressing Enter and t in turn always wins the game, by legal moves, and
    never passes through a position twice.
11. In an unfinished game, t always gives a tip or the way back. The way back always ends at a position
    that has a tip, and never undoes a retry or a new deal.
12. Asking changes no card, cutoff or hold, and nothing that undo would bring back.
13. Once a position has had a tip, it has one whenever I come back to it, until I quit.
14. A number never stands for different cards, whatever the holds.
15. A deal that I can play with fewer holds is never refused with more.
16. A move that one legal move would reverse never costs me my tip. Nor do several in a row, whether
    or not I asked along the way.
17. Apart from Ctrl-C, how fast I type while t is looking never changes the game or t's answers.

## Other rules that a player would notice
- **Moves.** A draw is allowed even with an empty column. Nothing is filed automatically, and a filed
  card comes back only by undo. A refused move puts the lifted cards back, and says why.
- **Undo** has no limit, and goes back through retries and new deals, so neither asks first.
- **Holds.** The sidebar's circles, the rules page and the parting line go by how many holds the deal
  began with. With fewer than three, that line is like "That was deal 20, with 2 holds."
- **Quitting.** q's question is on the status line, below the rules, or in place of the notice that
  the window is too small. y or Y quits. Any other key but Ctrl-C, even q or Ctrl-Z, withdraws it and
  does nothing else. Resizing leaves it standing, and so does a paste, or a key that the terminal
  library doesn't know.
- **Exiting.** The code is 0 after quitting and 130 after Ctrl-C, and then the parting line, on standard
  output, names the deal that was on the table. Nothing is printed after a signal. The code is 1
  without a terminal, or with input or output redirected. It's 2 for a bad deal number, a bad or missing
  number of holds, or a refused deal, which is reported on standard error without taking over the screen.
- **The columns.** The cards that the last draw rolled over have their century highlighted until the
  next action. Lifting, a move, undo, a fresh start or t scrolls long columns back to their uncovered ends.
- **Colors.** With 16 colors, ♠ is blue, ♥ red, ♣ green and ♦ yellow. With more, they're hues from the
  palette of 256.
- **The rules page and a window that's too small** take no moves, and ignore t and Enter.
- **Asking.** t puts any lifted cards back, and names no card in the stock. In a won game it does nothing.
- **Positions.** For tips and their count, a position is the columns, the stock, the cutoff and the
  holds, whatever the order of the filed cards. The same deal and keys always give the same answers,
  whatever was asked in other deals.
- **The way back.** A win that t finds while looking back gives a tip to each later position that it
  passes through, even the one on the table. The way back can end at one of those, or where the tip is
  to move cards back.
- **t's answer** takes the place of the status line's message, even "Stuck". Scrolling, resizing, the
  rules page and the quit question leave it standing. Esc, lifting, any move (even a refused one), u,
  r and n withdraw it. With no answer standing, Enter does nothing.
- **Keys that wait** for t's answer, as even Ctrl-Z does, go by the size that the window had when they
  were pressed. Ctrl-C drops them.
- **Limits.** Starting or refusing a deal takes under 250 MB, and about five seconds at most. Within
  half a second of t, the status line has its answer or "Looking for a win…". While t is looking or
  keys are waiting, Ctrl-C ends the game within half a second.
