# Notes

## Open questions about the spec
SPEC.md is a short brief, so these were decided here. The owner may want them otherwise.

- **May any earlier card go on any later one?** Here the suits have to match too. Without suits, a
  simple strategy won every trial deal, even with only two columns.
- **Which card may be filed?** The earliest of its suit that's still unfiled, by today's cutoff,
  counting those in the stock. So a rollover changes which card is due, and what's already filed
  never blocks a suit.
- **How far does a draw move the cutoff?** Twenty years. The deck has a card for each suit and
  decade, so at ten years a card that's about to roll over could always be filed first, and
  rollovers would hardly ever break a run.
- **What does it mean to hold the calendar back?** A hold is a draw that leaves the cutoff where it
  is. It never winds the cutoff backward. There are three to a deal.
- **Should q ask first, or the game be saved?** Here it does neither. It lies next to 1 and 2, and
  it's the one slip that undo can't take back. The deal's number goes with the screen, so a random
  deal can't be tried again unless the player noted it.
- **Should every dead end be announced?** Here the search gives up beyond 2,000 positions, to keep
  each key quick, and the player gets the usual hint in a game that's lost. That's rare, but real
  games get there. A higher limit would make it rarer. To see one, play these keys in deal 19635,
  where v is ↓: `34 13 14 13 h 13 23 d 14 23 4v2 24 h 42 4v3 34 2v1 12 h 24 2vv4 4v2 24 4vvv2 24 d
  41 13 d 32 d 24 21 24`.
- **Do the suits need colors of their own on a terminal that has only 16?** Here they're chosen from
  a palette of 256. With 16, ♠ and ♣ are two shades of cyan, so the symbol has to tell them apart.

## Rules that must always hold
1. The year on a card is the one that the cutoff gives it now, and it's the year that every move is
   judged by.
2. A rollover never moves a card.
3. I can lift a run only if it's in order right now, and a legal move is never refused.
4. No card is lost or doubled, and I win only when the whole deck is filed.
5. Every draw advances the cutoff unless I spend a hold, and I never get more than my three holds.
6. A move that's refused costs me nothing, and undo puts everything back.
7. Every deal that I'm given can be won.

## Other rules that a player would notice
- A draw is allowed at any time, even with an empty column. The stock is gone through only once.
- Nothing is filed automatically, since a card may be more use on the table after it rolls over.
- A filed card comes back only by undo.
- Undo has no limit, and goes back through retries and new deals, so neither asks first.
- Nothing is saved. Quitting ends the game without asking.
- A refused move puts the lifted cards back, and says why.
- The cards that the last draw rolled over have their century highlighted until the next action.
- "Stuck" is shown only when the stock is empty and no shifting of cards would let another be filed.
  With over 2,000 positions to try, it isn't shown. Nor is it while cards are lifted, or in place of
  the reason for a refusal.
- Lifting, a move, undo or a fresh start scrolls long columns back to their uncovered ends.
- A window that's too small takes no moves until it's enlarged.
- It exits with 0 after q, 130 after Ctrl-C, 1 without a terminal, and 2 for a bad deal number.
