// The numbers in rules 6 and 8 of NOTES.md, for claims and stored rules alone. The code that those
// check has its own in market.stet. Keep the two apart, so that a slip in one can't change both.

// No night raises a price to more than this above the designer's.
pub const max_surcharge = 2

// It takes this many decks to raise a fragment's price, to hold a rise, or to have totals shown.
pub const min_sharing_decks = 2
