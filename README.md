# Winter Grafting Wood Exchange

An HTTP service that shares out fruit tree cuttings from sealed wish lists, making sure that each
new variety will have a pollinator where it's going.

A curator keeps the tables of varieties and opens an exchange. Each member hands in a sealed entry:
their winter cold, their trees, the wood they can spare, their ranked wishes and, if they like, how
many cuttings they have room for. At closing the members are drawn into a random order, and take
turns forward and then back. Each turn grants the highest wish that can be granted, with a
pollinating partner if it needs one. Then each member can read their share and their packing list.
Donors say what they post. If one runs short or leaves, or falls silent and is released by the
curator, the shares are mended from spare wood.

## Running it

    stet build
    CURATOR_NAME=curator CURATOR_PASSWORD='a long password' tmp/main

It listens on `HOST` (127.0.0.1) and `PORT` (8080), and keeps its data in the folder `DATA` (data).
When it's deployed, `HOSTS` lists the names that it answers to. The curator's account is made at the
first start. To add another curator, start it with a new name.

To keep strangers out, also set `JOIN_CODE`, and give it to the members. Guesses are limited for
each network address, so choose a long one. The server won't start if it's empty.

In another shell, here's a whole exchange:

```sh
token() {
  curl -s 127.0.0.1:8080/$1 --json '{"name": "'$2'", "password": "a long password"}' |
    sed 's/.*"token":"\([^"]*\)".*/\1/'
}
as() { curl -s -w '\n' -H "Authorization: Bearer $1" -X $2 127.0.0.1:8080$3 --json "$4"; }
curator=$(token login curator) ann=$(token join ann) bo=$(token join bo)

for name in cox fiesta; do
  as $curator PUT /varieties/$name '{"species": "apple", "coldest_zone": 5, "grafts_onto": ["apple"],
    "blossom": {"first_day": 120, "last_day": 130}, "is_self_fertile": false, "has_pollen": true}'
done
as $curator PUT /exchanges/winter '{"closes_at": "2099-02-01T00:00:00Z"}'

as $ann PUT /exchanges/winter/entry '{"ship_to": "1 Pippin Lane", "zone": 7,
  "offers": {"cox": 3, "fiesta": 2}}'
as $bo PUT /exchanges/winter/entry '{"ship_to": "2 Russet Road", "zone": 6,
  "trees": [{"species": "apple"}], "wishes": [{"variety": "cox"}]}'

as $curator POST /exchanges/winter/close; sleep 1
as $bo GET /exchanges/winter/share          # cox, and fiesta to pollinate it
as $ann GET /exchanges/winter/packing-list  # one stick of each, for 2 Russet Road

as $ann POST /exchanges/winter/posted '{"recipient": "bo", "varieties": ["cox"]}'
as $ann PUT /exchanges/winter/supply/fiesta '{"sticks": 0, "confirm": true}'
as $bo GET /exchanges/winter/share          # fiesta is lost, so cox is posted but stranded
```

## Routes

| Route | Who | What it does |
|-|-|-|
| `POST /join`, `POST /login` | anyone | Takes a `name` and `password`, and returns a bearer `token`. If there's a `JOIN_CODE`, joining needs it as `code`, or gets 403 `bad_code` |
| `POST /logout`, `DELETE /me` | member | Ends the session, or deletes the account and its entries |
| `GET /varieties` | member | The curator's tables |
| `PUT`, `DELETE /varieties/:name` | curator | Saves or deletes a variety. While any exchange is `closed`, it gets 409 `dealing` |
| `GET /exchanges` | member | Each exchange, and whether it's `open`, `closed` or `dealt` |
| `PUT /exchanges/:name` | curator | Opens an exchange, or moves its `closes_at` |
| `POST /exchanges/:name/close` | curator | Closes it now, ahead of its time |
| `GET`, `PUT`, `DELETE /exchanges/:name/entry` | member | Their own entry |
| `GET /exchanges/:name/share` | member | Their `turn`, their `cuttings`, and why each other wish was `missed` |
| `GET /exchanges/:name/packing-list` | member | The `sticks` to cut, and the `parcels` to send, of cuttings that are `due`. `posted` is like `parcels`, without addresses |
| `POST /exchanges/:name/posted` | member | Marks `varieties` as posted to a `recipient`, who's named as on the packing list, and returns that list. Unless each is due from the caller or posted already, it gets 409 `not_due` |
| `PUT /exchanges/:name/supply/:variety` | member | Says how many `sticks` they really have, from the number posted up to their offer, and returns the packing list. If that's too few for what's posted and due, it needs `"confirm": true`, or gets 409 `would_drop`, whose message says how many would fall through. **A confirmed loss can't be undone,** even by raising the supply again |
| `POST /exchanges/:name/release` | curator | Cuts each of a `donor`'s supplies down to the number posted, so all that's due from them falls through. They keep their account, entry and share, and may raise a supply again. It's 204 whoever is named, or 409 `not_dealt` before the deal |
| `GET /healthz` | anyone | Whether the server is up |

- **Names** of varieties, species, pollen groups and exchanges are lower-case letters, digits and
  hyphens.
- **Cold** is a USDA zone, from 1 (coldest) to 13. **Blossom** is in days of the year, at any one
  reference orchard. `has_pollen` is false for a triploid.
- **A `pollen_group`,** such as `s3-s4`, is optional. Two varieties in the same group never
  pollinate each other.
- **An address** (`ship_to`) may have line feeds and carriage returns, but no other control
  characters, nor those that can reverse text (U+202A to U+202E and U+2066 to U+2069). One that an
  earlier version saved is still sent as it is.
- **A tree** is `{"variety": "cox"}`, or `{"species": "quince"}` for a rootstock or an unnamed tree.
- **A tree whose variety is deleted** before closing counts as an unnamed tree of the species that
  it last had, unless the name is saved again in time. It takes grafts, and pollinates nothing. The
  service can't tell a renaming from a deletion, so after one, ask members to send their entries
  again with the new name. Until then their offers of it and wishes for it count for nothing.
- **A wish** may waive checks for itself, as in
  `{"variety": "cox", "waive": ["hardiness", "graft", "pollinator"]}`.
- **An entry's `max_cuttings`,** from 1 to 100, is the most that its share may have. Left out or
  null, there's no limit. A partner counts, so a wish that needs one is passed over unless both fit.
  A cutting that's later lost or withheld makes no room.
- **A cutting's `status`** is `posted` for good once its donor says so. It's `lost` if it fell
  through and wasn't replaced. It's `withheld` if the wish or partner that it was paired with is no
  longer `due` or `posted`, or if it has no pollinator left and that check wasn't waived. Otherwise
  it's `due`. Its `donor` is null if they've left.
- **A cutting is `stranded`** if it's posted, and has no pollinator and no waiver of that check.
- **A miss** is `unlisted`, `too_cold`, `incompatible`, `no_wood`, `no_pollinator` or `no_room`.
  Once a member is full, each miss that isn't one of the first three is `no_room`. So is a wish that
  would have come with a partner, had there been room for both.
- **An error** is `{"error": CODE, "message": …}`, with a `field` if it's about one.

A due cutting falls through if its donor leaves, is released or has too few. Then the latest turn
goes first, except that those whose pair is posted go last. Those shares are mended in order of
turn, from wood that's neither posted nor due:
1. The cutting passes to the donor with the most of it spare, and then the earliest turn.
2. Failing that, a partner whose wish is still coming is swapped for another variety, chosen as in
   the deal. Its `replaces` names the variety first dealt.
3. The rest are `lost`. A replacement that would be withheld at once isn't made, and none is made
   from 60 days after closing.

After the last share, each one that has just lost a cutting is tried again, in order of turn, until
nothing changes. Replacements stay. A cutting that the same mending withheld is `due` again if what
it needed is back and its donor still has the stick.

Exchanges that an earlier version dealt are mended too, but their earlier losses stay. An earlier
version may not start on data that this one has changed, so back up before upgrading.

There are four limits to this:
- **A withheld cutting comes back only from its own donor.** If another share has taken that stick,
  its pair stays lost, even if other donors have spare wood of both.
- **Nobody is notified of a change.** A donor may be given a new parcel at any time, so they should
  check their packing list now and then, and just before they post.
- **Wood that was posted without saying so counts as unposted.** It may be shown as `lost` or
  `withheld`, or be replaced, while it's on its way.
- **Offers and postings are taken on trust.** A cutting that's marked as posted is never replaced, even by a
  release, and even if it doesn't arrive.

The tables hold 2,000 varieties, and an exchange 500 entries. An entry may have 200 trees, 50 wishes,
and 200 offers of up to 1,000 sticks. At those limits a deal takes several seconds, and one
exchange fits in 256 MB of memory. With too little it stays `closed`, so the tables can't be
edited, and the log says why. Setting a supply, a release or leaving then holds up other changes for
about a tenth of a second, or a second or two if every share needs new partners. With tables built
to make every share need fifty tries, it took 36 seconds. A supply or a release that takes over a
minute gets 503, and changes nothing. Until a leaver's losses are mended, the longest packing list
takes up to half a second.

## How sure it is

The proofs are about calls that return, and take the store and the other libraries at their word.
Wherever they speak of a member's trees, one whose variety was deleted is an unnamed tree.

**Proved of the deal,** for any tables and entries (src/promises.stet has the exact words):
- Each cutting survives its recipient's winter, grafts onto one of their trees and has a pollinator
  there, unless they waived that check for that variety. So a cutting that needs a partner is never
  dealt without one.
- A tree, a cutting or a partner never counts as the pollinator of another variety in its own pollen
  group.
- Each cutting was wished for, or comes along with the one that it pollinates.
- A partner is added only for a wish that had no pollinator yet and didn't waive that check. There's
  just one, and it passes all three checks itself.
- Nobody gets two sticks of a variety, or their own wood.
- No donor is asked for more sticks of a variety than they offered.
- Nobody gets more cuttings than their `max_cuttings`.
- Nobody misses a wish as `no_room` unless they set a limit, and end at it or one short of it.
- The wood that's left over couldn't grant anyone another wish that they have room for, with its
  partner if it needs one.
- Nobody is granted a wish while a higher one that fits could be granted from that leftover wood.

**Proved of mending,** for any tables, shares and supplies (src/mending.stet):
- No donor is left with more due than they have unposted.
- A cutting whose donor has enough is never lost, swapped or passed on. It's withheld only if
  another in its share has a donor who's short.
- A swapped partner pollinates its wish, survives the winter and grafts, whatever was waived. It
  isn't any other cutting of the share, and names the variety first dealt.

These would also hold if nothing were ever replaced. That replacements are made is only tested. So
is that the server gives mending all of each donor's unposted wood, and saves just what it decides.

**Proved of what's saved and shown** (src/saved_promises.stet, and the claims that use it):
- Everyone who has an entry and an account is dealt in once, by their own entry. Saving a deal
  stores its order of turns, the tables that it used, and each share under its own member.
- A member is shown their own share, with the name of each stick's donor. A cutting is `lost` just
  if it was saved as that, or its donor has left without posting it. It's `stranded` just if it's
  posted, with no pollinator and no waiver.
- A cutting is `due` just if it was saved as that, except between a donor's leaving and the mending.
  Then each of their recipients is still due as many cuttings as can be sent with their pairs, and
  with a pollinator or a waiver.
- A packing list has a parcel for each remaining member who is due that donor's wood, with just that
  wood and that member's address. Its `sticks` are the sum of its parcels, and `posted` has just
  what that donor has posted to each remaining member.
- What a donor is asked to cut and what they've posted never add up to more than their supply, which
  is never more than their offer. A posted stick still counts if its recipient leaves.
- Nobody is asked to send a member a variety that has been posted to them.
- Whoever leaves or runs short, no cutting is due without its pair, or without a pollinator among
  its recipient's trees and due or posted cuttings, unless they waived that check.
- Whatever is replaced, each cutting survives the winter and grafts unless that was waived, and
  nobody has a variety twice or their own wood.
- No share, as it's saved or shown, has more cuttings than its member's `max_cuttings`.
- Deleting a variety leaves each tree in an open exchange with the species that it had, and the deal
  goes by that. That it's kept from then until closing is only tested.
- After a release nothing is due from that donor, and nothing that's posted has changed.
- No edit to the tables after the deal changes a share or a packing list as it's read
  (src/privacy.stet). That swaps go by the deal's tables is only tested.

These promises have three limits:
- Those about supplies, pollinators and room rest on two checks that run every time. A deal is saved
  only if the entries and deleted varieties are still the ones that it went by, and a mending only
  if each new donor has the stick.
- They're proved of a store that began empty. Nothing rechecks rows that an earlier version saved.
- Those that depend on the tables leave out an exchange that was dealt before tables were kept. Once
  a share there has lost a cutting, today's tables decide what's withheld, swapped in or stranded.
  So an edit can withhold a cutting for good.

**Proved of every route and job** (`State.rules` in src/state.stet), and checked at each change too:
- Only the curator changes the tables and closing times, and a closing time that has passed stays.
- The tables don't change from any exchange's closing time until it's dealt. What it knows of
  deleted varieties never changes after that time.
- A member changes only their own entry, and only until closing.
- An exchange is sealed no earlier than its closing time, and dealt once.
- After that, an entry never changes, and an entry, a share or a supply goes only when its member
  leaves. The deal saves a copy of the tables, which never changes either.
- A cutting that's saved as posted, lost or withheld never changes. Only its donor posts one, and
  only a partner changes its variety.
- A supply changes only after the deal. Nobody but its donor changes it, except that the curator may
  cut it down to the number posted.

Sealing, saving a deal and deleting a leaver's rows keep these by checking that they're due, and
giving up if they aren't.

**Proved of privacy** (src/privacy.stet):
- Nothing in another member's saved entry, share or supply makes a difference to the entry, share or
  packing list that I read, or to a refusal of one. The exception is that if I send them wood, I get
  their address and the varieties that I send or have posted. While one of their donors has left and
  their share isn't mended, which those are can also depend on their entry.
- The compiler checks that only the functions that src/main.stet lists can look inside an entry, a
  share or a supply. Other code can still test an exact guess at a whole one, as saving does.

That doesn't cover timing, the other routes, the deal or mending. A share depends on everyone's
entries, so `no_wood` does tell a member that a variety ran out or was never offered, and their
`turn` hints at how many entered. In the same
way, a cutting that stays on a packing list, drops off it or joins it says a little about its
recipient's entry and turn. A curator who takes part, and releases a donor, sees their own share
and packing list change as any member would.

**Checked at every change,** but not proved: the limits of 2,000 varieties and 500 entries.

**Only tested:**
- That turns go back and forth, that each exchange has its own draw, which partner and donor are
  chosen, and which wishes are listed in `missed`, and why. Also that a wish beats lower ones even
  if its wood runs out later in the deal. All but the draw are compared with a slow, plain version
  of the deal.
- That an exchange in which nobody sets `max_cuttings` is dealt as before, by the same comparison.
- Which cuttings fall through and which replace them, that mending withholds no more than it has to,
  the 60 days, and when a posting or a supply is refused. These are compared with a plain version
  too, in thousands of small exchanges.
- That no mending loses a cutting that the wood it leaves spare could replace, and that a supply
  changes no share unless it's confirmed. Both are tried in thousands of small exchanges.
- That a release gets the same answer whoever is named, even on a full disk.
- That a leaver's cuttings are mended even after a crash, and that an earlier version's losses stay.
- The steps between the proved parts: that a request is accepted and saved as it was sent, that a
  route passes on its real caller and sends the answer, and that the deal runs, ends and is handed
  over to be saved. Generated exchanges go through the whole server, with members who post, run
  short, are released and leave and tables that change, and each share and packing list is compared
  with the plain version's.
- That no route at all gives away an entry's address, zone, trees, offers, wishes, waivers or
  `max_cuttings`, before or after the deal, beyond what a donor needs and what a member's own share
  shows. Scenes are run in two worlds to compare the replies.
- That the deal follows soon after members stop leaving, and that repeated requests don't make the
  store grow.
- That addresses, `max_cuttings` and closing times are checked, and what the join code's check
  accepts, limits and keeps out of replies and logs. It's proved only that `POST /join` makes no
  account until that check has passed.
- Crashes, full disks and races during a closing or a mending, and the largest exchanges.
