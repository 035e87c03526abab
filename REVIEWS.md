# Reviews

## 2027-01-09, of 45a2763

**No bug was found.** All of this went through the built server:
- About 8,600 small random exchanges, with limits, waivers, triploids, pollen groups and deleted
  varieties. Every share and miss matched a model that was written for this review. Donors then
  posted, ran short and left, sometimes just before a kill, and the shares and packing lists kept
  the rules after each step.
- Odd values of `max_cuttings`, `sticks` and `closes_at`, repeated and misspelled fields, odd names
  and addresses, strangers, repeated requests, and joining under a leaver's or a curator's name.
- Postings, a lowered supply and a leaver at the same time.
- The largest exchanges, also with a kill during the deal, and with 100 members leaving at once. The
  slowest deal took 7 seconds.
- Data from the builds before `max_cuttings` and before tables were kept, data behind a link, and a
  second server on the same data.
- A journal that was damaged, replaced while in use, or cut short. The server refuses to start or to
  write, except for one that's cut short after a kill. Then it starts with what's left, and logs
  that it dropped a partial write.

The 60 days and the join code were only read, and not tried.

### For the owner to decide
Each of these was seen, and follows a ticket or NOTES.md, but could hurt a member. The varieties are
those of TICKET.md's cases. Bo and Eve have one unnamed apple tree, unless it says otherwise.

1. **A mistyped supply can't be undone.** Bo is due Ann's cox and fiesta. She sets her cox to 0, and
   straight back to 5. Cox stays `lost` and fiesta `withheld` for good, with all her wood spare.
   Should the shares that a lowered supply hit be mended again if it's soon raised?
2. **A limit of 1 can win nothing.** Ann offers 5 cox and 5 fiesta, and Bo wishes for cox with
   `max_cuttings` 1. His share is empty, and yet cox is missed as `no_room`. His entry was accepted
   with no warning. With a limit of 2 and falstaff ranked first, he ends one short in the same way.
   This is the open question in NOTES.md.
3. **A cutting can be lost while a stick of it goes unused.** Cy offers 1 cox and 1 fiesta, and Di 1
   cox. Bo, who has a gala tree, is dealt Cy's cox. Eve, whose turn is later, is dealt Di's cox and
   Cy's fiesta. Cy leaves. Bo's cox is `lost`, Eve's is `withheld`, and Di's list is empty, since
   Bo's share is mended before Eve's frees the stick. It happened in about 1 of 250 random exchanges.
4. **Cuttings that would pollinate each other can both be withheld.** Ann offers 1 each of cox,
   fiesta and gala. Bo wishes for all three, and fiesta comes as cox's partner. Ann sets her fiesta
   to 0. Cox is withheld with its pair, and gala for want of cox, so he gets nothing.
5. **A false offer collects addresses, and takes real wood's place.** Ann offers 5 falstaff, and Eve
   claims 1,000. Eve gets Bo's address, marks his cutting as posted and leaves. It stays `posted`,
   and Ann is never asked. You've settled that offers are taken on trust, but that was before a
   false posting could also block a replacement.
6. **In an exchange from before tables were kept, an edit can withhold a cutting for good.** Bo has
   a cox tree, and is due gala and fiesta. The curator deletes cox, and fiesta's donor runs short.
   Gala is `withheld`, and stays so when cox is put back.
