# Notes

## Open questions about the spec
- **What becomes of a card when a price rise takes it over its frame's allowance?** Here it stays
  in the deck, but sits out each night until it fits again, and the rest of the deck duels. If old
  cards kept their old prices, a rise would only hurt newcomers.
- **Do raised prices ever come down?** The spec only raises them. Here a rise wears off once the
  fragment is out of fashion, or in the end no card would fit any frame.
- **When is night?** Here it's midnight UTC, for everyone.

## What must always hold
1. No card is forged, or fights, if its parts cost more than its frame allows.
2. Every chain of reactions ends, even when two cards keep triggering each other, and so does every
   duel.
3. A past duel always replays with the cards and prices that it had.
4. I never lose a fragment, and nobody uses one in two cards at once.
5. My deck gets its duels each night, and gets them once, even if the server stops halfway.
6. A night raises only the prices of overused fragments.
7. Nobody else changes my cards or my deck, or sees them before they meet in a duel.
