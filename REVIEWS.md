# Reviews

## 2027-01-09, of 45a2763

**No bug was found.** All of this went through the built server:
- About 8,600 small random exchanges, with limits, waivers, triploids, pollen groups and deleted
  varieties. Every share and miss matched a model that was written for this review. Donors then
  posted, ran short and left, sometimes just before a kill, and the shares and packing lists kept
  the rules after each step.
- Odd values of `max_cuttings`, `sticks` and `closes_at`, repeated and misspelled fields, odd names
  and addresses, strangers, repeated requests, and joining under a leaver's or a curator's name.
- Postings, a lowered supply and a leaver at the same time.
- The largest exchanges, also with a kill during the deal, and with 100 members leaving at once. The
  slowest deal took 7 seconds.
- Data from the builds before `max_cuttings` and before tables were kept, data behind a link, and a
  second server on the same data.
- A journal that was damaged, replaced while in use, or cut short. The server refuses to start or to
  write, except for one that's cut short after a kill. Then it starts with what's left, and logs
  that it dropped a partial write.

The 60 days and the join code were only read, and not tried.

### For the owner to decide
Each of these was seen, and follows a ticket or NOTES.md, but could hurt a member. The varieties are
those of TICKET.md's cases. Bo and Eve have one unnamed apple tree, unless it says otherwise.

1. **A mistyped supply can't be undone.** Bo is due Ann's cox and fiesta. She sets her cox to 0, and
   straight back to 5. Cox stays `lost` and fiesta `withheld` for good, with all her wood spare.
   Should the shares that a lowered supply hit be mended again if it's soon raised?
2. **A limit of 1 can win nothing.** Ann offers 5 cox and 5 fiesta, and Bo wishes for cox with
   `max_cuttings` 1. His share is empty, and yet cox is missed as `no_room`. His entry was accepted
   with no warning. With a limit of 2 and falstaff ranked first, he ends one short in the same way.
   This is the open question in NOTES.md.
3. **A cutting can be lost while a stick of it goes unused.** Cy offers 1 cox and 1 fiesta, and Di 1
   cox. Bo, who has a gala tree, is dealt Cy's cox. Eve, whose turn is later, is dealt Di's cox and
   Cy's fiesta. Cy leaves. Bo's cox is `lost`, Eve's is `withheld`, and Di's list is empty, since
   Bo's share is mended before Eve's frees the stick. It happened in about 1 of 250 random exchanges.
4. **Cuttings that would pollinate each other can both be withheld.** Ann offers 1 each of cox,
   fiesta and gala. Bo wishes for all three, and fiesta comes as cox's partner. Ann sets her fiesta
   to 0. Cox is withheld with its pair, and gala for want of cox, so he gets nothing.
5. **A false offer collects addresses, and takes real wood's place.** Ann offers 5 falstaff, and Eve
   claims 1,000. Eve gets Bo's address, marks his cutting as posted and leaves. It stays `posted`,
   and Ann is never asked. You've settled that offers are taken on trust, but that was before a
   false posting could also block a replacement.
6. **In an exchange from before tables were kept, an edit can withhold a cutting for good.** Bo has
   a cox tree, and is due gala and fiesta. The curator deletes cox, and fiesta's donor runs short.
   Gala is `withheld`, and stays so when cox is put back.

## 2027-01-09, a second review, of d94e89b

**No bug was found in the program.** This review looked where the first didn't, again through the
built server:
- **Mending,** against a model written from its ticket and NOTES.md, after reading the code. About
  10,700 random exchanges had 114,000 postings, supplies and leavers, which caused 51,000 changes of
  donor and 10,000 swaps. Every share and packing list matched after each step.
- **The join code:** odd codes and bodies, 200 guesses from 32 connections (just 30 were checked),
  120 members joining together, and a proxy. Neither the code nor an entry's contents were logged.
- **The clock,** moved under the running server: either side of the 60 days for short wood and for a
  leaver, past a closing and back, and three years on. Also a server that was down over a closing,
  closings that were moved, and 12 at the same moment.
- **Closing:** 50,000 saves and withdrawals of entries racing 40 closings by the clock. Each member
  was dealt by the last one that was accepted. Also deals that two older builds began, and that were
  then killed three times.
- **Trouble saving:** failed syncs, a journal that couldn't grow during a closing, and a leaver when
  memory was full. Nothing that was accepted was lost.
- **The largest exchanges,** built to make mending slow, in 256 MB, and with a leaver from before
  there was mending. Also going back to three older builds, and posting to lookalike names.

### Where README.md is inexact
Neither did any harm that I could find.
- It says that an earlier version won't start on data that this one has changed. One does, until
  something is saved that it can't keep, such as a `max_cuttings`.
- It says that the slowest mending takes a second or two, and the longest packing list a quarter of
  a second. With tables chosen to be slow, they took 6.4 seconds and half a second.

### For the owner to decide
Each of these was seen, and follows a ticket or NOTES.md. The numbers go on from the list above.

7. **Correcting a variety's name can cost a member their whole share.** Bo's one tree is `coxx`, and
   he wishes for Ann's falstaff. The curator adds `cox` and deletes `coxx`, and nobody is warned.
   Bo gets nothing, and falstaff is missed as `incompatible`. Should deleting a variety that an open
   entry names be refused, or its member be told?
8. **A donor who goes silent is never replaced.** Bo is due Ann's cox, and Cy has posted its partner.
   Di has 2 cox spare. If Ann loses her password or her interest, neither Bo nor the curator can
   release the cutting. Three years on it's still `due`, the partner isn't `stranded`, and Ann's
   list still has the parcel, with Bo's address.
9. **Behind a proxy, one stranger can stop everyone from joining.** Deployed as README.md says, with
   `HOSTS` alone, all callers count as one address. After a stranger's 30 wrong codes, a member's
   right one gets 429. `STET_BEHIND_PROXY=https` cures it, which the log says and README.md doesn't.
10. **An address can reverse the text on a donor's screen.** A `ship_to` with U+202E, the
    right-to-left override, is accepted and sent on as it is. It isn't a control character in
    Unicode's sense, but a member's name with it is refused.
