# Notes

## Open questions
There are none.

## What must always hold
These are in a member's words. README.md explains share, partner and mending.

1. **Hardiness and grafting.** I never get a variety, at the deal or as a replacement, that won't
   survive my winter or graft onto my trees, unless I waived that check for it. Deleting my tree's
   variety never stops it from taking grafts.
2. **Pollinators and pairs.** If my wish needs a partner, I'm dealt both cuttings or neither.
   Whoever leaves or runs short, no packing list sends me a cutting without its pair. Nor does it
   send one that has no pollinator, unless I waived that check. Posted cuttings count as pairs and
   pollinators, and a variety's own pollen group never pollinates it. If a cutting was posted before
   its pollinator fell through, my share says that it's `stranded`.
3. **Turns and room.** Turns go back and forth, and on mine I get the highest wish that can be
   granted and that I have room for. My share never has more cuttings than my `max_cuttings`,
   counting partners and those that are `lost` or `withheld`.
4. **Supply.** What I've posted and what I'm still asked for never add up to more than my supply,
   whoever leaves, and my supply is never more than I offered. No supply that I set makes a cutting
   fall through unless I confirm it.
5. **Posting.** A posted cutting stays posted, even after a release, and nobody is asked to send it
   again.
6. **The deal stands.** An exchange is dealt once. After closing, nobody can change an entry, and no
   edit to the tables changes my share or my packing list.
7. **Mending.** My share's varieties and donors change only when a cutting that fell through is
   replaced, and a replacement never takes wood that's due to someone else. For 60 days after
   closing, no mending loses a cutting that the wood it leaves spare could replace, within the
   limits that README.md lists. Once a mending is over, what it lost or withheld never comes back.
8. **Privacy.** Nobody else can read or change my entry, and not even a release tells the curator
   anything of it. Only those who send me wood get my address, and they learn nothing else of my
   entry but which varieties to send. They may see one drop off, but aren't told why. Those who get
   my wood learn that I offered it.
9. **Joining.** If the server has a join code, nobody joins without it, and no reply or log shows
   it.
10. **Storage.** The room that I take in the store doesn't grow with the number of requests that I
    send.

## Other rules

### The deal
- A cutting is one stick, and a member gets at most one of each variety. Nobody is sent their own
  wood.
- A member needn't offer wood to receive some, and one tree can take any number of grafts.
- Each stick comes from the donor with the most of that variety left, and then the earliest in the
  order of turns.
- A pollinator is another variety of the same species that has pollen and shares a day of blossom. A
  self-fertile variety needs none, whatever its pollen group.
- A cutting that fails the hardiness or graft check isn't counted on as a pollinator, even though it
  was waived. Nor is a tree that's listed only by its species.
- A partner doesn't cost a turn. It has to pass all three checks itself, whatever was waived, and
  only one is added. So a triploid's partner has to be self-fertile or already pollinated.
- The partner is the member's highest suitable wish, or else the suitable variety with the most
  sticks left, and then the first by name. It may take wood that another member wished for.
- A wish whose pollinator check is waived gets no partner. The waiver goes with its variety, even if
  that came as a partner, but doesn't keep a cutting `due` without its pair.
- A wish that was passed over is tried again at each of the member's later turns. The reason for a
  miss is the one at their last turn. It's always shown, though `no_wood` or `no_pollinator` says
  something of the others' entries, and in a very small exchange that can point to one member.
- With room for just one more cutting, a wish that needs a partner is passed over, and the turn goes
  to the next wish that fits. So a limit of 1 rules out every such wish. That wish is `no_room` only
  if it and a partner both had wood, and otherwise has its usual reason.
- Once a member is full, each miss is `no_room`, unless it's `unlisted`, `too_cold` or
  `incompatible`. With `max_cuttings` left out or null, there's no limit.

### Tables, exchanges and entries
- An entry may only use names that are in the tables, and the deal uses the tables as they are at
  closing. If a variety was deleted before then, and not saved again, offers of it count for
  nothing, and a wish for it is missed as `unlisted`. Its trees are unnamed trees of the species
  that it last had, so they take grafts and pollinate nothing.
- While any exchange is `closed`, an edit to the tables gets 409 `dealing`.
- An address may have line feeds and carriage returns, but no other control characters, nor those
  that can reverse text (U+202A to U+202E and U+2066 to U+2069).
- Blossom that runs over New Year can't be recorded.
- A closing time has to be in the future, and no later than the year 9999 in UTC. A closed exchange
  can't be reopened or deleted.

### Packing, supplies and releases
- A donor sees the name and address of each member they pack for. A recipient sees only a donor's
  name. A parcel lists its varieties by name, so it doesn't show how they were ranked. A
  parcel that's posted no longer shows the address.
- Before the deal, a share, a packing list, a posting, a supply or a release gets 409 `not_dealt`.
  A posting or a supply that works returns the packing list.
- A posting names its recipient as the packing list does. Unless each variety is due from the caller
  or posted already, it gets 409 `not_due`.
- A supply is from the number posted up to the offer. If it's too few for what's posted and due, and
  isn't confirmed, it gets 409 `would_drop`, whose message says how many would fall through. That's
  so even if other donors could replace them all. What's due includes any parcel that a leaver's
  mending is about to give that donor.
- A release cuts each of the donor's supplies down to the number posted. They keep their account,
  entry and share, and may raise a supply again.
- A release needs the donor's name just as shares spell it, capitals too. Any other gets the same
  204 and does nothing. Like a confirmed supply it can't be undone, and the donor isn't told.
- A member or a curator who claims 1,000 sticks of a variety takes those orders from the real
  donors, and sees each recipient's address and what to send them.

### Members who leave
- A member who deletes their account before the deal is left out of it, and if it's under way it
  starts again at once. After the deal their parcels drop off the donors' lists, posted or not. Wood
  that was due to them is spare again, and wood that was posted to them stays spent.
- A cutting's `donor` is null once they've left. For the moment until the shares are mended, those
  that were due from them show as `lost`, and those that need these as `withheld`, which can't be
  posted.
- If a `withheld` cutting's donor leaves, it shows as `lost`, and isn't replaced.

### Mending
- A wish is withheld with its partner, even if another cutting could pollinate it. Beyond that no
  more is withheld than is needed, so cuttings that pollinate each other stay `due`. Pollinators
  count as in the deal, by the tables as they were then. A withheld cutting's wood is spare.
- Between donors with as much spare, a cutting passes to the one with the earliest turn.
- After the last share, each one that has just lost a cutting is tried again, in order of turn,
  until nothing changes. Replacements stay. A cutting that the same mending withheld is `due` again
  once what it needed is back.
- When a replacement would be withheld at once, the next choice is tried. A partner that would have
  no pollinator from a new donor is swapped instead, and a swap doesn't count on pollen from a
  cutting that's about to be withheld.
- A swap takes the old partner's room. It may be a wish that was missed, even as `no_room`, which
  then leaves `missed`.
- A partner that was also a wish doesn't go into `missed` when it's swapped out. Only `replaces`
  shows it, and only if it was the one first dealt.
- Where several of a share's partners are swapped, they go in the order dealt. A variety that was
  swapped out can come back in a later swap, even when the same mending tries the share again, and
  may then name itself in `replaces`.
- The 60 days run from `closes_at` to the mending, and not to when the donor left.

### Accounts and requests
- A missing or wrong join code gets 403 `bad_code`.
- Each network address gets 30 wrong join codes, and one more every two minutes. Past that it gets
  429, even with the right code. A request with no code isn't counted, and a restart resets the
  count.
- Without a join code anyone may join. With or without one, a person may have several accounts, and
  the curator can't remove an account or an entry.
- No password can be changed, and no curator revoked. The last curator may delete their account, and
  that name is then free for an ordinary member.
- An `idempotency-key` header is ignored, and a repeated request runs again. So a retry of one that
  had worked may get 404 or 409, as for a withdrawal or a closing.

### Data from earlier versions
- A tableless deal is the one exception to rule 6, and only for a share in which a cutting has been
  lost or swapped.
- Exchanges that an earlier version dealt are mended too, but what they lost before there was any
  mending stays lost.
- An address that an earlier version saved is still sent as it is, whatever its characters.
- A tree counts for nothing if an earlier version deleted its variety.
