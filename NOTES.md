# Notes

## Open questions
SPEC.md is a short brief, so these were decided without the owner.

- **Who may join?** Anyone who can reach the server. One person with several accounts gets several
  turns, so a club that doesn't trust its network will want invitations.
- **Is a shared blossom time enough?** A pollinator is another variety of the same species that has
  pollen and shares a day of blossom. Pairs that reject each other's pollen, such as some sweet
  cherries, or a variety and its sport, can't be recorded.
- **May an added partner take wood that someone else wished for?** Yes, since it comes with a wish
  whose turn it is. The most plentiful partner is chosen, to make that rare.

## What must always hold
1. I never get a variety that won't graft onto my trees or survive my winter, unless I waived that
   check for it.
2. I never get a variety that has nothing to pollinate it, unless I waived that check for it.
3. If my wish needs a partner, I get both cuttings or neither.
4. I'm never asked for more sticks of a variety than I offered.
5. Turns go back and forth, and on mine I get the highest wish that can be granted.
6. Nobody else, not even the curator, can read or change my entry. Only those who send me wood get
   my address.
7. An exchange is dealt once. After closing, nobody can change an entry or the result.
