# Notes

## Open questions
SPEC.md is a short brief, so these were decided without the owner.

- **What if a donor leaves after the deal?** Nothing is dealt again, since the service can't tell
  what has been posted. So if their stick was a partner or a pollinator, the cutting that needed it
  is still sent, and its recipient only sees that the other has no donor. That falls short of
  SPEC.md, and of rules 2 and 3 below. The alternatives are to refuse a donor's leaving until their
  parcels are marked as sent, or to take the dependent cutting off its packing list.
- **Who may join?** Anyone who can reach the server, and the curator can't remove an account or an
  entry. One person with several accounts gets several turns, and can take all 500 places in a
  second. A club that doesn't trust its network will want invitations.
- **Are offers taken on trust?** Yes, and the largest is drawn on first. So a member or a curator
  who claims 1,000 sticks of the popular varieties takes those orders from the real donors, and sees
  each recipient's address and what they were granted. Approving donors would stop that.
- **Can a curator be replaced?** A new one can be added, but the old one keeps their rights, and
  nobody can change a password. The last curator may delete their account, and anyone can then join
  under that name, as an ordinary member.
- **Should the tables be frozen at closing?** They aren't, so an edit in the seconds between closing
  and the deal can still change the result, despite rule 7.
- **Is a shared blossom time enough?** A pollinator is another variety of the same species that has
  pollen and shares a day of blossom. Pairs that reject each other's pollen, such as some sweet
  cherries, or a variety and its sport, can't be recorded. Nor can blossom that runs over New Year.
- **May an added partner take wood that someone else wished for?** Yes, since it comes with a wish
  whose turn it is. The most plentiful partner is chosen, to make that rare.
- **How much may a result tell?** A miss for `no_wood` or `no_pollinator` says something about what
  the others offered and wished for, and in a very small exchange that can point to one member. The
  reasons are shown anyway, since they're what a member needs for next year's list.

## What must always hold
1. I never get a variety that won't graft onto my trees or survive my winter, unless I waived that
   check for it.
2. I never get a variety that has nothing to pollinate it, unless I waived that check for it.
3. If my wish needs a partner, I get both cuttings or neither.
4. I'm never asked for more sticks of a variety than I offered.
5. Turns go back and forth, and on mine I get the highest wish that can be granted.
6. Nobody else, not even the curator, can read or change my entry. Only those who send me wood get
   my address, and they learn nothing else of it but which varieties to send. Those who get my wood
   learn that I offered it.
7. An exchange is dealt once. After closing, nobody can change an entry or the result.
8. The room that I take in the store doesn't grow with the number of requests that I send.

## Other rules
- A cutting is one stick, and a member gets at most one of each variety. Nobody is sent their own
  wood.
- A member needn't offer wood to receive some, and one tree can take any number of grafts.
- A partner doesn't cost a turn. It has to pass all three checks itself, whatever was waived, and
  only one is added. So a triploid's partner has to be self-fertile or already pollinated.
- The partner is the member's highest suitable wish, or else the suitable variety with the most
  sticks left, and then the first by name.
- A wish whose pollinator check is waived gets no partner.
- A cutting that fails the hardiness or graft check isn't counted on as a pollinator, even though it
  was waived. Nor is a tree that's listed only by its species.
- A wish that was passed over is tried again at each of the member's later turns. The reason for a
  miss is the one at their last turn.
- Each stick comes from the donor with the most of that variety left, and then the earliest in the
  order of turns.
- An entry may only use names that are in the tables, and the deal uses the tables as they are when
  it runs. If a variety was deleted meanwhile, its trees and offers count for nothing, and a wish
  for it is missed as `unlisted`.
- A closing time has to be in the future, and a closed exchange can't be reopened or deleted.
- A donor sees the name and address of each member they pack for. A recipient sees only a donor's
  name. A parcel lists its varieties by name, so it doesn't show how they were ranked.
- A member who deletes their account before the deal is left out of it, and if it's under way it
  starts again at once. After the deal nothing is dealt again: their parcels drop off the donors'
  lists, and cuttings from them show no donor.
- An `idempotency-key` header is ignored, and a repeated request runs again. So a retry of one that
  had worked may get 404 or 409, as for a withdrawal or a closing.
