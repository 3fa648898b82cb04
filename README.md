# Forge a Card

An HTTP service for a card game in which players forge their own cards from fragments, and their
decks duel each night. SPEC.md is the brief, and NOTES.md has the rules that must always hold.
