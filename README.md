# Winter Grafting Wood Exchange

Home orchardists swap fruit tree cuttings each winter, to graft onto their own trees. This HTTP
service shares those cuttings out from sealed wish lists, and makes sure that each new variety will
have a pollinator where it's going.

A *curator* keeps tables of each variety's hardiness, graft compatibility and blossom time, and
opens an exchange. Each member hands in a private *entry*, with their winter cold, their trees, the
wood they can spare and their ranked wishes. At closing comes the *deal*. The members are drawn into
a random order, and take turns forward and then back. Each turn grants the highest wish that can be
granted.

The cuttings that a member gets are their *share*. If nothing of theirs would pollinate a wish, it
comes with a *partner*, which is a cutting of a variety that will. The two are a *pair*. Each donor
gets a packing list of the cuttings that are *due* from them, and says what they've posted. If they
turn out to have less than they offered, they set their *supply* to what they really have.

A due cutting *falls through* if its donor runs short, leaves, or falls silent and is *released* by
the curator. *Mending* then replaces it from spare wood if it can. Otherwise it's *lost*, and any
cutting that needs it is *withheld*.

## What a member can rely on

Each promise here is proved, except where it says that something is only tested.

- **Your cuttings suit your orchard.** Each one, even a replacement, survives your winter and grafts
  onto one of your trees, unless you waived that check. You never get a variety twice, your own
  wood, or more cuttings than the limit that you set.
- **They'll be pollinated.** Whoever leaves or runs short, no cutting is due without its pair. Nor
  is one due without a pollinator among your trees and your due or posted cuttings, unless you
  waived that check. A variety's own pollen group never counts. If a posted cutting has no
  pollinator and no waiver, your share shows it as *stranded*.
- **The deal follows your wishes.** You're dealt in once, by your own entry, and get only your
  wishes and the partners that they need. The wood that's left over couldn't grant you another wish
  that you have room for, or a higher one than you were granted. It's only tested that each exchange
  has its own draw, that turns go back and forth, and that a wish beats lower ones even if its wood
  runs out later. So are the choice of partner and donor, and which wishes are shown as missed, and
  why.
- **Your share stands.** An exchange is dealt once, and no later edit to the tables changes a share
  or a packing list as it's read. A cutting that's saved as posted, lost or withheld never changes.
  Mending never takes a cutting whose donor has enough, though it may withhold one if another of
  your donors is short. After a release, nothing is due from that donor.
- **You're never asked for more than you have.** What you've posted and what you're asked to cut
  never add up to more than your supply, which is at most your offer. Your packing list has just the
  cuttings that shares show as due from you, with their members' addresses. Nobody is asked to send
  a member a variety that has been posted to them.
- **Only you act for you.** Nobody else changes your entry, and nor can you after closing. Only you
  mark your wood as posted or set your supply, except that a release cuts it to what you've posted.
  Only the curator changes the tables and closing times, and the tables stay as they are from a
  closing until its deal.
- **Your entry is private.** Nothing in your saved entry, share or supply makes a difference to what
  another member reads as their entry, share or packing list. The exception is that those who send
  you wood see your address, and the varieties that they send or have posted. Between your donor's
  leaving and the mending, which those are can depend on your entry too.

### Where the proofs stop

- They cover calls that return, and take the store and the other libraries at their word. Sealing an
  exchange, saving a deal and deleting a leaver's rows keep the rules by checking that they're due,
  and giving up if they aren't.
- The promises about supplies, pollinators and your limit rest on two checks that run every time. A
  deal is saved only if the entries and deleted varieties are still the ones that it went by, and a
  mending only if each new donor has the stick.
- They're proved of a store that began empty. Nothing rechecks rows that an earlier version saved.
- Those that depend on the tables leave out a *tableless deal*, which is one from before each deal
  saved its tables. Once a share there has lost a cutting, today's tables decide what's withheld,
  replaced or stranded, so an edit can withhold a cutting for good.
- A tree whose variety was deleted counts as an unnamed tree. It's proved that the deletion keeps
  its species and that the deal goes by it, and only tested that it's kept until closing.
- The proofs of mending would hold if nothing were ever replaced. It's only tested that replacements
  are made, which ones are, that no spare wood is overlooked, and that no more is withheld than has
  to be. So is that mending gets the deal's tables and all unposted wood, and that just what it
  decides is saved.
- The proof of privacy doesn't cover timing, the other routes, the deal or mending. A share depends
  on everyone's entries, so a missed wish can show that a variety ran out or was never offered, and
  your turn hints at how many entered. A cutting that stays on a packing list, leaves it or joins it
  says a little about its recipient. A curator who takes part sees what a release does to their own
  share and list.
- The compiler checks that only the functions that src/main.stet lists look inside an entry, a share
  or a supply. Other code can still test an exact guess at a whole one.

### What else is only tested

Thousands of small exchanges are compared with slow, plain versions of the deal and of mending.
They test which cuttings fall through, when it's too late to replace them, when a posting or a
supply is refused, and that an unconfirmed supply changes no share. Other tests run the whole
server, and cover these things:

- A request is checked and saved as it was sent, a route passes on its real caller and sends the
  answer, and the deal runs, ends and is saved, even while members are leaving.
- No route gives away more of an entry than is said above, and a release gets the same answer
  whoever is named, even on a full disk.
- The join code is checked, limited and kept out of replies and logs. It's proved only that no
  account is made until that check has passed.
- Closing and mending survive crashes, full disks and races, an earlier version's losses stay,
  repeated requests don't make the store grow, and the largest exchanges work.

## Running a winter's exchange

Build the server and start it. It makes the curator's account at the first start.

    stet build
    CURATOR_NAME=curator CURATOR_PASSWORD='a long password' tmp/main

Then run this in another shell.

```sh
token() {
  curl -s 127.0.0.1:8080/$1 --json '{"name": "'$2'", "password": "a long password"}' |
    sed 's/.*"token":"\([^"]*\)".*/\1/'
}
as() { curl -s -w '\n' -H "Authorization: Bearer $1" -X $2 127.0.0.1:8080$3 --json "$4"; }
curator=$(token login curator) ann=$(token join ann) bo=$(token join bo)

# The curator lists three apples that blossom together, and opens an exchange.
for name in cox fiesta gala; do
  as $curator PUT /varieties/$name '{"species": "apple", "coldest_zone": 5,
    "grafts_onto": ["apple"], "blossom": {"first_day": 120, "last_day": 130},
    "is_self_fertile": false, "has_pollen": true}'
done
as $curator PUT /exchanges/winter '{"closes_at": "2099-02-01T00:00:00Z"}'

# Ann offers wood, and Bo wishes for cox.
as $ann PUT /exchanges/winter/entry '{"ship_to": "1 Pippin Lane", "zone": 7,
  "offers": {"cox": 3, "fiesta": 2, "gala": 1}}'
as $bo PUT /exchanges/winter/entry '{"ship_to": "2 Russet Road", "zone": 6,
  "trees": [{"species": "apple"}], "wishes": [{"variety": "cox"}]}'

# The curator closes it early. Bo is dealt cox, with fiesta as its partner.
as $curator POST /exchanges/winter/close; sleep 1
as $bo GET /exchanges/winter/share
as $ann GET /exchanges/winter/packing-list

# Ann posts the cox, and finds that she has no fiesta. Mending swaps in her gala.
as $ann POST /exchanges/winter/posted '{"recipient": "bo", "varieties": ["cox"]}'
as $ann PUT /exchanges/winter/supply/fiesta '{"sticks": 0, "confirm": true}'
as $bo GET /exchanges/winter/share
```

### How a share is mended

When a donor has too few, the latest turns lose out, and those whose pair is posted lose out last.
Each share is then mended in order of turn, from wood that's neither posted nor due:

1. The cutting passes to the donor with the most of it spare.
2. Failing that, a partner whose wish is still coming is swapped for another variety, which is
   chosen as in the deal.
3. The rest are lost, and whatever needs them is withheld. A replacement that would be withheld at
   once isn't made.

Mending has these limits:

- Nothing is replaced from 60 days after closing, and a loss stays even if wood turns up later.
- A withheld cutting comes back only from its own donor. If another share has taken that stick, its
  pair stays lost, even if other donors have spare wood of both.
- Nobody is notified of a change, so donors should check their packing lists now and then, and just
  before they post.
- Offers and postings are taken on trust. A cutting that's marked as posted is never replaced, even
  if it doesn't arrive. One that was posted without saying so may be lost or replaced on its way.

## Routes

| Route | Who | What it does |
|-|-|-|
| `POST /join`, `POST /login` | anyone | Takes a `name`, a `password` and any join `code`, and returns a bearer `token` |
| `POST /logout`, `DELETE /me` | member | Ends the session, or deletes the account and its entries |
| `GET /varieties` | member | Shows the tables |
| `PUT`, `DELETE /varieties/:name` | curator | Saves or deletes a variety |
| `GET /exchanges` | member | Shows whether each exchange is `open`, `closed` or `dealt` |
| `PUT /exchanges/:name` | curator | Opens an exchange, or moves its `closes_at` |
| `POST /exchanges/:name/close` | curator | Closes it now |
| `GET`, `PUT`, `DELETE /exchanges/:name/entry` | member | Shows, saves or withdraws their entry |
| `GET /exchanges/:name/share` | member | Shows their `turn`, their `cuttings`, and why each other wish was `missed` |
| `GET /exchanges/:name/packing-list` | member | Shows the `sticks` to cut, the `parcels` to send and what's `posted` |
| `POST /exchanges/:name/posted` | member | Marks `varieties` as posted to a `recipient` |
| `PUT /exchanges/:name/supply/:variety` | member | Sets their supply to so many `sticks`. If a cutting would fall through, it needs `"confirm": true`, and **can't be undone** |
| `POST /exchanges/:name/release` | curator | Releases a `donor`, so all that's due from them falls through |
| `GET /healthz` | anyone | Says whether the server is up |

- Names of varieties, species, pollen groups and exchanges are lower-case letters, digits and
  hyphens.
- A `zone` is a USDA zone, from 1 (coldest) to 13. Blossom is in days of the year, at any one
  reference orchard. `has_pollen` is false for a triploid, and varieties with the same optional
  `pollen_group` never pollinate each other.
- A tree is `{"variety": "cox"}`, or `{"species": "quince"}` for a rootstock or an unnamed tree.
- A wish may waive checks, as in
  `{"variety": "cox", "waive": ["hardiness", "graft", "pollinator"]}`.
- An entry may limit its share with `max_cuttings`, from 1 to 100. Partners count.
- A cutting's `status` is `due`, `posted`, `lost` or `withheld`, and it's `stranded` if it's posted
  with no pollinator and no waiver. A partner names its wish in `partner_of`, and a swapped one
  names the variety first dealt in `replaces`.
- A miss is `unlisted`, `too_cold`, `incompatible`, `no_wood`, `no_pollinator` or `no_room`.
- An error is `{"error": CODE, "message": …}`, with a `field` if it's about one.

The service can't tell a renamed variety from a deleted one, so after a renaming, ask members to
send their entries again. NOTES.md has the finer rules.

## Looking after the server

| Setting | What it's for |
|-|-|
| `HOST`, `PORT` | Where it listens, which is 127.0.0.1 and 8080 by default |
| `DATA` | The folder for its data, which is `data` by default |
| `HOSTS` | The names that it answers to once it's deployed |
| `CURATOR_NAME`, `CURATOR_PASSWORD` | A curator's account. To add another, start it with a new name |
| `JOIN_CODE` | A code that members need in order to join. Choose a long one. It can't be empty |

**Behind a proxy, set `STET_BEHIND_PROXY=https`,** and have the proxy set `X-Forwarded-For`. Wrong
join codes are limited for each network address, and without this setting every caller has the
proxy's. One stranger's guesses would then stop everyone from joining.

Back up before upgrading, since an earlier version may not start on data that this one has changed.

The tables hold 2,000 varieties and an exchange 500 entries, which is checked at every change but
not proved. An entry may have 200 trees, 50 wishes, and 200 offers of up to 1,000 sticks. One such
exchange fits in 256 MB. With too little memory it stays `closed`, and the log says why.

These times were measured at those limits, on four cores. A supply, a release or a leaver holds up
all other changes while it's mended. A supply or a release that takes over a minute gets 503, and
changes nothing.

| Work | Seconds |
|-|-|
| A deal | 1 to 4, or 9 to 11 with tables built to be slow |
| A supply or a release that changes no share | under 0.1 |
| A mending in which every share loses partners | 2 to 3.5 |
| The same, with tables built so that every share needs fifty tries | 42, or 51 on a busy machine |
| The longest packing list | 0.03, or 0.2 until a leaver's losses are mended |
