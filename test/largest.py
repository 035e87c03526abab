#!/usr/bin/env python3
"""Runs four exchanges at every limit through the built server, and checks what it sends back."""
import json
import math
import os
import random
import subprocess
import time
import urllib.error
import urllib.request
from collections import Counter, defaultdict
from concurrent.futures import ThreadPoolExecutor

VARIETIES, MEMBERS, TREES, OFFERS, WISHES = 2000, 500, 200, 200, 50
PASSWORD = "a long password"
NAMES = [f"{i:04}".ljust(48, "x") for i in range(VARIETIES)]
rng = random.Random(1)
opener = urllib.request.build_opener(urllib.request.ProxyHandler({}))


def call(token, method, path, body=None):
    headers = {"Content-Type": "application/json"}
    if token:
        headers["Authorization"] = f"Bearer {token}"
    data = None if body is None else json.dumps(body).encode()
    request = urllib.request.Request(os.environ["URL"] + path, data, headers, method=method)
    with opener.open(request, timeout=120) as reply:
        return None if reply.status == 204 else json.load(reply)


def refusal(token, method, path, body):
    try:
        call(token, method, path, body)
    except urllib.error.HTTPError as error:
        return error.code, json.load(error)["message"]


def for_each(items, work):
    with ThreadPoolExecutor(4) as pool:
        return dict(zip(items, pool.map(work, items)))


def variety(species, first_day, zone=1, is_self_fertile=False, has_pollen=True):
    return {
        "species": species,
        "coldest_zone": zone,
        "grafts_onto": [species] + [f"stock-{i}" for i in range(7)],
        "blossom": {"first_day": first_day, "last_day": first_day + 4},
        "is_self_fertile": is_self_fertile,
        "has_pollen": has_pollen,
    }


def entry(zone, trees, offered, sticks, wishes):
    return {
        "ship_to": "x" * 500,
        "zone": zone,
        "trees": [{"variety": name} for name in trees],
        "offers": {name: sticks for name in offered},
        "wishes": [{"variety": name} for name in wishes],
    }


def mixed_exchange(members):
    """Wood is scarce, many wishes need a partner, and every fifth member has limited room."""
    tables = {
        name: variety(f"species-{rng.randrange(40)}", rng.randrange(100, 140), rng.randint(3, 7),
                      rng.random() < 0.1, rng.random() < 0.9)
        for name in NAMES
    }
    entries = {
        member: entry(rng.randint(5, 8), rng.sample(NAMES, TREES), rng.sample(NAMES, OFFERS), 1,
                      rng.sample(NAMES[:400], WISHES))
        for member in members
    }
    for i, member in enumerate(list(members)[::5]):
        entries[member]["max_cuttings"] = 1 + i % 25
    return tables, entries


def slowest_exchange(members):
    """At each of 25 turns, every member searches all the tables in vain for 25 partners."""
    triploids, plums = NAMES[:25], NAMES[25:50]
    tables = {name: variety("apple", 100) for name in NAMES}
    tables.update({name: variety("apple", 100, has_pollen=False) for name in triploids})
    tables.update({name: variety("plum", 100, is_self_fertile=True) for name in plums})
    trees = (triploids + plums) * 4
    return tables, {m: entry(6, trees, NAMES[:OFFERS], 1000, triploids + plums) for m in members}


def widest_exchange(members):
    """One donor sends everyone 50 wishes, and two others their partners. No tree pollinates any.

    Two more have spare wood for all but the first partner, of other varieties. Everyone has the
    highest limit, which is just enough.
    """
    wishes, partners, trees = NAMES[:50], NAMES[50:100], NAMES[100:100 + TREES]
    species = [f"{i:02}".rjust(48, "x") for i in range(50)]
    tables = {name: variety(species[i % 50], 100) for i, name in enumerate(NAMES)}
    for name in wishes + trees:
        tables[name]["pollen_group"] = "x" * 48
    offers = {"member0": wishes, "member1": partners[:1], "member2": partners[1:]}
    entries = {m: {**entry(6, trees, offers.get(m, []), 1000, wishes), "max_cuttings": 100}
               for m in members}
    entries["member3"]["offers"] = {name: 500 for name in NAMES[301:350]}
    entries["member4"]["offers"] = {NAMES[351]: 1}
    for wisher in ["member0", "member1", "member2", "member3", "member4"]:
        entries[wisher]["wishes"] = []
    return tables, entries


def chained_exchange(members):
    """Everyone wishes for 50 triploids, whose partners all come from one donor.

    Each spare partner is pollinated by the next. The last is self-fertile, but only ten members are
    warm enough for it. So their shares are mended by one swap a pass, and the rest not at all.
    """
    wishes, partners, spares, trees = NAMES[:50], NAMES[50:100], NAMES[100:150], NAMES[150:350]
    tables = {name: variety("apple", 360) for name in NAMES}
    for i in range(50):
        day = 6 * i + 2
        tables[wishes[i]] = variety("apple", day, has_pollen=False)
        tables[partners[i]] = variety("apple", day, is_self_fertile=True)
        tables[spares[i]] = variety("apple", day, 7 if i == 49 else 1, is_self_fertile=i == 49)
        tables[spares[i]]["blossom"] = {"first_day": day - 1, "last_day": day + 5}
    entries = {m: entry(7 if 10 <= i < 20 else 6, trees, NAMES[-OFFERS:], 1000, wishes)
               for i, m in enumerate(members)}
    for donor, offered, sticks in [(0, wishes, 1000), (5, partners, 1000), (6, spares, 10)]:
        entries[f"member{donor}"] = entry(6, trees, offered, sticks, [])
    return tables, entries


def pollinates(source, target):
    if "pollen_group" in source and source["pollen_group"] == target.get("pollen_group"):
        return False
    a, b = source["blossom"], target["blossom"]
    overlap = max(a["first_day"], b["first_day"]) <= min(a["last_day"], b["last_day"])
    return source["has_pollen"] and source["species"] == target["species"] and overlap


def check(tables, entries, shares, packing_lists, short, least):
    for member, share in shares.items():
        trees = [tree["variety"] for tree in entries[member]["trees"]]
        stocks = {tables[name]["species"] for name in trees}
        received = [c["variety"] for c in share["cuttings"] if c["status"] in ["due", "posted"]]
        for cutting in share["cuttings"]:
            has_left = cutting["donor"] not in shares
            is_short = (cutting["donor"], cutting["variety"]) in short
            assert (cutting["status"] == "lost") == (has_left or is_short) and not cutting["stranded"]
            if cutting["partner_of"]:
                assert (cutting["partner_of"] in received) == (cutting["variety"] in received)
        assert len(set(received)) == len(received)
        room = entries[member].get("max_cuttings", math.inf) - len(share["cuttings"])
        reasons = {miss["reason"] for miss in share["missed"]}
        assert room >= 0
        assert room > 0 or not reasons & {"no_wood", "no_pollinator"}
        assert room < 2 or "no_room" not in reasons
        assert all(cutting["donor"] != member for cutting in share["cuttings"])
        by_species = defaultdict(list)
        for name in received + trees:
            by_species[tables[name]["species"]].append(name)
        for name in received:
            wood = tables[name]
            assert wood["coldest_zone"] <= entries[member]["zone"]
            assert stocks & set(wood["grafts_onto"])
            assert wood["is_self_fertile"] or any(
                other != name and pollinates(tables[other], wood)
                for other in by_species[wood["species"]])

    for donor, packing_list in packing_lists.items():
        packed = Counter(name for parcel in packing_list["parcels"] for name in parcel["varieties"])
        assert packed == packing_list["sticks"]
        packed.update(name for parcel in packing_list["posted"] for name in parcel["varieties"])
        assert all(sticks <= entries[donor]["offers"][name] for name, sticks in packed.items())

    for status, field in [("posted", "posted"), ("due", "parcels")]:
        promised = [(c["donor"], member, c["variety"]) for member, share in shares.items()
                    for c in share["cuttings"] if c["status"] == status]
        sent = [(donor, parcel["recipient"], name) for donor, packing_list in packing_lists.items()
                for parcel in packing_list[field] for name in parcel["varieties"]]
        assert sorted(promised) == sorted(sent)
    assert len(sent) >= least


def run_exchange(name, curator, tokens, tables, entries, deleted=()):
    path = f"/exchanges/{name}"
    for_each(NAMES, lambda row: call(curator, "PUT", f"/varieties/{row}", tables[row]))
    assert call(curator, "GET", "/varieties")["varieties"] == tables
    call(curator, "PUT", path, {"closes_at": "2999-01-01T00:00:00Z"})
    for_each(tokens, lambda member: call(tokens[member], "PUT", f"{path}/entry", entries[member]))

    # One more of either is refused, but a member can still replace their entry.
    assert refusal(curator, "PUT", "/varieties/extra", tables[NAMES[0]]) == (409, "The tables are full.")
    first = entries["member0"]
    assert refusal(curator, "PUT", f"{path}/entry", first) == (409, "This exchange is full.")
    call(tokens["member0"], "PUT", f"{path}/entry", first)

    if deleted:
        timed(f"{name}: deleted {len(deleted)} varieties",
              lambda: [call(curator, "DELETE", f"/varieties/{row}") for row in deleted])

    began = time.monotonic()
    call(curator, "POST", f"{path}/close")
    while any(e["status"] != "dealt" for e in call(curator, "GET", "/exchanges")["exchanges"]):
        assert time.monotonic() - began < 300, "the deal didn't finish"
        time.sleep(0.1)
    print(f"{name}: dealt in {time.monotonic() - began:.1f} s")
    assert read_results(name, tokens, tables, entries).keys() == {"due"}


def read_results(name, tokens, tables, entries, short=(), least=10_000):
    """Checks every share and packing list, and returns how many cuttings have each status."""
    path, began = f"/exchanges/{name}", time.monotonic()
    shares = for_each(tokens, lambda member: call(tokens[member], "GET", f"{path}/share"))
    lists = for_each(tokens, lambda member: call(tokens[member], "GET", f"{path}/packing-list"))
    statuses = Counter(c["status"] for share in shares.values() for c in share["cuttings"])
    print(f"{name}: all read in {time.monotonic() - began:.1f} s, {dict(statuses)}")
    check(tables, entries, shares, lists, short, least)
    return statuses


def timed(what, work):
    began = time.monotonic()
    result = work()
    print(f"{what} in {time.monotonic() - began:.2f} s")
    return result


def wait_for_swaps(token):
    deadline = time.monotonic() + 300
    while not any(c["replaces"] for c in call(token, "GET", "/exchanges/widest/share")["cuttings"]):
        assert time.monotonic() < deadline, "the shares weren't mended"
        time.sleep(0.05)


def token_for(path, name):
    return call(None, "POST", path, {"name": name, "password": PASSWORD})["token"]


settings = {**os.environ, "CURATOR_NAME": "curator", "CURATOR_PASSWORD": PASSWORD}
with open("server.log", "w") as log:
    server = subprocess.Popen([os.environ["PROGRAM"]], env=settings, stdout=subprocess.PIPE, stderr=log)
try:
    assert server.stdout.readline(), "the server didn't start"
    curator = token_for("/login", "curator")
    tokens = for_each([f"member{i}" for i in range(MEMBERS)], lambda name: token_for("/join", name))
    mixed, widest = mixed_exchange(tokens), widest_exchange(tokens)
    run_exchange("mixed", curator, tokens, *mixed)
    run_exchange("widest", curator, tokens, *widest)
    run_exchange("slowest", curator, tokens, *slowest_exchange(tokens))

    # Every tree's variety is deleted before this one closes.
    chained = chained_exchange(tokens)
    run_exchange("chained", curator, tokens, *chained, deleted=NAMES[150:350])
    timed("chained: released the donor of every partner", lambda: call(
        curator, "POST", "/exchanges/chained/release", {"donor": "member5"}))
    released = [("member5", name) for name in NAMES[50:100]]
    assert read_results("chained", tokens, *chained, released, least=1000)["due"] == 1000

    # The tables have been replaced since the first two were dealt.
    call(tokens.pop("member2"), "DELETE", "/me", {"password": PASSWORD})
    timed("widest: swapped 49 partners in every share", lambda: wait_for_swaps(tokens["member5"]))
    for leaver in ["member1"] + [f"member{i}" for i in range(480, MEMBERS)]:
        call(tokens.pop(leaver), "DELETE", "/me", {"password": PASSWORD})

    # Setting a supply first finishes any mending that leavers have caused.
    offered = next(iter(mixed[1]["member0"]["offers"]))
    call(tokens["member0"], "PUT", f"/exchanges/mixed/supply/{offered}", {"sticks": 1})
    assert read_results("mixed", tokens, *mixed)["withheld"] > 0

    # Everyone loses the first partner, and all but one of them lose the second.
    wishers = len(tokens) - 3
    short = (tokens["member3"], "PUT", f"/exchanges/widest/supply/{NAMES[301]}")
    status, warning = timed("widest: warned of a loss", lambda: refusal(*short, {"sticks": 0}))
    assert status == 409 and warning.startswith(f"{wishers} ")
    timed("widest: ran short for every share", lambda: call(*short, {"sticks": 0, "confirm": True}))
    timed("widest: posted a parcel", lambda: call(
        tokens["member0"], "POST", "/exchanges/widest/posted",
        {"recipient": "member5", "varieties": NAMES[2:50]}))
    statuses = read_results("widest", tokens, *widest, short=[("member3", NAMES[301])])
    assert statuses["withheld"] == statuses["lost"] == 2 * wishers - 1 and statuses["posted"] == 48
finally:
    server.kill()
    server.wait()
