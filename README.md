# Winter Grafting Wood Exchange

An HTTP service that shares out fruit tree cuttings from sealed wish lists, making sure that each
new variety will have a pollinator where it's going.

A curator keeps the tables of varieties and opens an exchange. Each member hands in a sealed entry:
their winter cold, their trees, the wood they can spare and their ranked wishes. At closing the
members are drawn into a random order, and take turns forward and then back. Each turn grants the
highest wish that can be granted, with a pollinating partner if it needs one. Then each member can
read their share and their packing list.

## Running it

    stet build
    CURATOR_NAME=curator CURATOR_PASSWORD='a long password' tmp/main

It listens on `HOST` (127.0.0.1) and `PORT` (8080), and keeps its data in the folder `DATA` (data).
When it's deployed, `HOSTS` lists the names that it answers to. The curator's account is made at the
first start. To add another curator, start it with a new name.

To keep strangers out, also set `JOIN_CODE`, and give it to the members. Guesses are limited for
each network address, so choose a long one. The server won't start if it's empty.

In another shell, here's a whole exchange:

```sh
token() {
  curl -s 127.0.0.1:8080/$1 --json '{"name": "'$2'", "password": "a long password"}' |
    sed 's/.*"token":"\([^"]*\)".*/\1/'
}
as() { curl -s -w '\n' -H "Authorization: Bearer $1" -X $2 127.0.0.1:8080$3 --json "$4"; }
curator=$(token login curator) ann=$(token join ann) bo=$(token join bo)

for name in cox fiesta; do
  as $curator PUT /varieties/$name '{"species": "apple", "coldest_zone": 5, "grafts_onto": ["apple"],
    "blossom": {"first_day": 120, "last_day": 130}, "is_self_fertile": false, "has_pollen": true}'
done
as $curator PUT /exchanges/winter '{"closes_at": "2099-02-01T00:00:00Z"}'

as $ann PUT /exchanges/winter/entry '{"ship_to": "1 Pippin Lane", "zone": 7,
  "offers": {"cox": 3, "fiesta": 2}}'
as $bo PUT /exchanges/winter/entry '{"ship_to": "2 Russet Road", "zone": 6,
  "trees": [{"species": "apple"}], "wishes": [{"variety": "cox"}]}'

as $curator POST /exchanges/winter/close; sleep 1
as $bo GET /exchanges/winter/share          # cox, and fiesta to pollinate it
as $ann GET /exchanges/winter/packing-list  # one stick of each, for 2 Russet Road
```

## Routes

| Route | Who | What it does |
|-|-|-|
| `POST /join`, `POST /login` | anyone | Takes a `name` and `password`, and returns a bearer `token`. If there's a `JOIN_CODE`, joining needs it as `code`, or gets 403 `bad_code` |
| `POST /logout`, `DELETE /me` | member | Ends the session, or deletes the account and its entries |
| `GET /varieties` | member | The curator's tables |
| `PUT`, `DELETE /varieties/:name` | curator | Saves or deletes a variety. While any exchange is `closed`, it gets 409 `dealing` |
| `GET /exchanges` | member | Each exchange, and whether it's `open`, `closed` or `dealt` |
| `PUT /exchanges/:name` | curator | Opens an exchange, or moves its `closes_at` |
| `POST /exchanges/:name/close` | curator | Closes it now, ahead of its time |
| `GET`, `PUT`, `DELETE /exchanges/:name/entry` | member | Their own entry |
| `GET /exchanges/:name/share` | member | Their `turn`, their `cuttings`, and why each other wish was `missed` |
| `GET /exchanges/:name/packing-list` | member | The `sticks` to cut, and the `parcels` to send, of cuttings that are `due` |
| `GET /healthz` | anyone | Whether the server is up |

- **Names** of varieties, species, pollen groups and exchanges are lower-case letters, digits and
  hyphens.
- **Cold** is a USDA zone, from 1 (coldest) to 13. **Blossom** is in days of the year, at any one
  reference orchard. `has_pollen` is false for a triploid.
- **A `pollen_group`,** such as `s3-s4`, is optional. Two varieties in the same group never
  pollinate each other.
- **An address** (`ship_to`) may have line feeds and carriage returns, but no other control
  characters. One that an earlier version saved is still sent as it is.
- **A tree** is `{"variety": "cox"}`, or `{"species": "quince"}` for a rootstock or an unnamed tree.
- **A wish** may waive checks for itself, as in
  `{"variety": "cox", "waive": ["hardiness", "graft", "pollinator"]}`.
- **A cutting's `status`** is `lost` if its donor has left, and its `donor` is then null. It's
  `withheld` if the wish or partner that it was paired with is no longer `due`, or if it has no
  pollinator left and that check wasn't waived. Otherwise it's `due`.
- **A miss** is `unlisted`, `too_cold`, `incompatible`, `no_wood` or `no_pollinator`.
- **An error** is `{"error": CODE, "message": …}`, with a `field` if it's about one.

The service can't tell what has been posted already. A cutting that's shown as `lost` or `withheld`
may be on its way, and one that was posted before a donor left can still arrive without its
pollinator. So donors should read their packing list just before they post.

The tables hold 2,000 varieties, and an exchange 500 entries. An entry may have 200 trees, 50 wishes,
and 200 offers of up to 1,000 sticks. At those limits a deal takes several seconds, and one
exchange fits in 256 MB of memory. With too little it stays `closed`, so the tables can't be
edited, and the log says why. After a donor leaves, the longest packing list takes about a quarter
of a second.

## How sure it is

The proofs are about calls that return, and take the store and the other libraries at their word.

**Proved of the deal,** for any tables and entries (src/promises.stet has the exact words):
- Each cutting survives its recipient's winter, grafts onto one of their trees and has a pollinator
  there, unless they waived that check for that variety. So a cutting that needs a partner is never
  dealt without one.
- A tree, a cutting or a partner never counts as the pollinator of another variety in its own pollen
  group.
- Each cutting was wished for, or comes along with the one that it pollinates.
- A partner is added only for a wish that had no pollinator yet and didn't waive that check. There's
  just one, and it passes all three checks itself.
- Nobody gets two sticks of a variety, or their own wood.
- No donor is asked for more sticks of a variety than they offered.
- No missed wish could be granted from the wood that's left over, with a partner or without. Nor
  could that wood have granted a higher wish in place of one that was chosen.

**Proved of what's saved and shown** (src/saved_promises.stet, and the claims that use it):
- Everyone who has an entry and an account is dealt in once, by their own entry. Saving a deal
  stores its order of turns, the tables that it used, and each share under its own member.
- A member is shown their own share, with the name of each stick's donor. A cutting is `lost` just
  if its donor has left.
- A share that has lost nothing is all `due`. In any other, a cutting is `due` just if some choice
  of the remaining cuttings has it, keeps pairs whole and leaves each with a pollinator or a waiver.
- A packing list has a parcel for each remaining member who is due that donor's wood, with just that
  wood and that member's address. Its `sticks` are the sum of its parcels.
- Those `sticks` are never more than the donor's own entry offers, whatever changes follow the deal.
- Whoever leaves, no cutting is due without its pair, or without a pollinator among its recipient's
  trees and due cuttings, unless they waived that check.
- No edit to the tables after the deal changes a share or a packing list (src/privacy.stet).

The promises about offers and pollinators rest on a check, as each deal is saved, that the entries
are still the ones that were dealt. They hold of a store that began empty, and nothing rechecks rows
that an earlier version saved. An exchange that such a version dealt has no saved tables, so once a
share there has lost a cutting, today's tables decide what's withheld, and an edit can change that.

**Proved of every route and job** (`State.rules` in src/state.stet), and checked at each change too:
- Only the curator changes the tables and closing times, and a closing time that has passed stays.
- The tables don't change from any exchange's closing time until it's dealt.
- A member changes only their own entry, and only until closing.
- An exchange is sealed no earlier than its closing time, and dealt once.
- After that, an entry or a share never changes, and goes only when its member leaves. The deal
  saves a copy of the tables, which never changes either.

Sealing, saving a deal and deleting a leaver's rows keep these by checking that they're due, and
giving up if they aren't.

**Proved of privacy** (src/privacy.stet):
- Nothing in another member's saved entry or share makes a difference to the entry, share or packing
  list that I'm sent, or to a refusal of one. The exception is that if I send them wood, I get their
  address and the varieties that I send. Once one of their donors has left, which those are can also
  depend on their entry, so a cutting that stays or drops off says a little about it.
- The compiler checks that only the deal and three functions in src/access.stet can look inside an
  entry or a share. Other code can still test an exact guess at a whole one, as saving a deal does.

That doesn't cover timing, the other routes or the deal itself. A share depends on everyone's
entries, so `no_wood` does tell a member that a variety ran out or was never offered.

**Checked at every change,** but not proved: the limits of 2,000 varieties and 500 entries.

**Only tested:**
- That turns go back and forth, that each exchange has its own draw, which partner and donor are
  chosen, and the reasons for misses. Also that a wish beats lower ones even if its wood runs out
  later in the deal. All but the draw are compared with a slow, plain version of the deal.
- The steps between the proved parts: that a request is accepted and saved as it was sent, that a
  route passes on its real caller and sends the answer, and that the deal runs, ends and is handed
  over to be saved. Generated exchanges go through the whole server, with members who leave and
  tables that change, and each share and packing list is compared with the plain version's.
- That no route at all gives away an entry's address, zone, trees, offers, wishes or waivers, before
  or after the deal, beyond what a donor needs and what a member's own share shows. Scenes are run
  in two worlds to compare the replies.
- That the deal follows soon after members stop leaving, and that repeated requests don't make the
  store grow.
- That addresses and closing times are checked, and what the join code's check accepts, limits and
  keeps out of replies and logs. It's proved only that `POST /join` makes no account until that
  check has passed.
- Crashes, full disks and races during a closing, and the largest exchanges.
