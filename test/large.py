#!/usr/bin/env python3
# Runs large requests of several shapes through the built program, $PROGRAM, and checks that each
# answer keeps every limit, that each refusal was needed, and that shifting doesn't take too long.
# An argument sets the number of accounts.
import json
import os
import random
import resource
import subprocess
import sys
from collections import Counter, defaultdict
from functools import cache

GB = 10**9
COUNT = int(sys.argv[1]) if len(sys.argv) > 1 else 20_000
rng = random.Random(1)


def account(n, allowance, **more):
    return {"name": f"a{n}", "allowance": allowance, **more}


def folder(n, size, members):
    listed = [{"account": f"a{member}", "limit": 10**15} for member in members]
    return {"name": f"f{n}", "size": size, "members": listed}


def uploads_to(folders, count, most):
    chosen = rng.choices(folders, k=count)
    return [
        {"id": f"u{n}", "account": f["members"][0]["account"], "folder": f["name"],
         "size": rng.randrange(most)}
        for n, f in enumerate(chosen)
    ]


def random_folders(most, neighbors):
    return [
        folder(n, rng.randrange(most), [(n + k) % COUNT for k in rng.sample(range(neighbors), 3)])
        for n in range(2 * COUNT)
    ]


def friends():
    """Anyone may share with anyone, and nine tenths of all the space ends up used."""
    folders = random_folders(7 * GB, COUNT)
    accounts = [account(n, 10 * GB, private=rng.randrange(2 * GB)) for n in range(COUNT)]
    return [], accounts, folders, uploads_to(folders, COUNT, 2 * GB)


def overfull():
    """The same, but the stored files no longer fit."""
    folders = random_folders(12 * GB, COUNT)
    accounts = [account(n, 10 * GB) for n in range(COUNT)]
    return [], accounts, folders, uploads_to(folders, 50, GB)


def teams():
    """Teams of 100 share a pool and their folders, and about half of the uploads fit."""
    pools = [{"name": f"p{n}", "size": 150 * GB} for n in range(COUNT // 100)]
    accounts = [account(n, GB, pool=f"p{n // 100}") for n in range(COUNT)]
    folders = [
        folder(n, rng.randrange(4 * GB), [n // 100 * 100 + k for k in rng.sample(range(100), 3)])
        for n in range(COUNT)
    ]
    return pools, accounts, folders, uploads_to(folders, COUNT, 2 * GB)


def limited():
    """Teams of 50 with every kind of limit, private uploads, and some pools that have lapsed."""
    pools = [{"name": f"p{n}", "size": (90 if n % 10 else 5) * GB} for n in range(COUNT // 50)]
    accounts = [account(n, GB, private=rng.randrange(GB), pool=f"p{n // 50}") for n in range(COUNT)]
    for each in accounts:
        if rng.random() < 0.3:
            each["pool_limit"] = rng.randrange(2 * GB)
    for each in accounts[1::2]:
        each["sponsor_limit"] = rng.randrange(2 * GB)

    # The last member has no sponsor limit and covers the folder, so the request has an answer.
    folders = []
    for n in range(COUNT):
        members = rng.sample(range(1, 50, 2), 2) + [rng.randrange(0, 50, 2)]
        made = folder(n, rng.randrange(3 * GB), [n // 50 * 50 + k for k in members])
        for member, least in zip(made["members"], (0, 0, made["size"])):
            member["limit"] = least + rng.choice((0, rng.randrange(2 * GB)))
        folders.append(made)

    batch = uploads_to(folders, COUNT, 2 * GB)
    for upload in batch[::4]:
        del upload["folder"]
    return pools, accounts, folders, batch


def chain():
    """Each account has one byte free, and an upload at one end needs them all."""
    accounts = [account(n, GB + 1) for n in range(COUNT)]
    folders = [folder(n, GB, range(n, min(n + 2, COUNT))) for n in range(COUNT)]
    batch = [{"id": f"u{size}", "account": "a0", "size": size} for size in (COUNT + 1, COUNT)]
    return [], accounts, folders, batch


def hub():
    """One account sponsors every folder, from its pool, until that runs out."""
    accounts = [account(n, GB * (n > 0), pool="p") for n in range(COUNT)]
    folders = [folder(n, GB // 2, [0, n]) for n in range(1, COUNT)]
    pools = [{"name": "p", "size": COUNT * GB // 4}]
    return pools, accounts, folders, uploads_to(folders, COUNT // 10, GB)


def patron():
    """One account sponsors every folder, and has room for all of their uploads."""
    folders = [folder(n, GB, [0]) for n in range(2 * COUNT)]
    return [], [account(0, 10**15)], folders, uploads_to(folders, 2 * COUNT, GB)


def owner():
    """An account's shared charges all have to move, for folders that only it sponsors."""
    accounts = [account(n, GB if n > 0 else COUNT * GB) for n in range(COUNT)]
    shared = [folder(n, GB, [0, n]) for n in range(1, COUNT)]
    return [], accounts, shared + [folder(COUNT + n, GB, [0]) for n in range(1, COUNT)], []


def lapsed():
    """Everyone pays for a part of one folder, and every other plan has lapsed."""
    accounts = [account(n, 2 * GB * (n % 2)) for n in range(COUNT)]
    company = folder(0, COUNT * GB, range(COUNT))
    for member in company["members"]:
        member["charged"] = GB
    return [], accounts, [company], []


def shrunk():
    """A pool has halved. Those who are first in line for it can pass their folders to a friend."""
    half = COUNT // 2
    accounts = [account(n, 0, pool="p") for n in range(COUNT)]
    accounts += [account(COUNT + n, GB) for n in range(half)]
    folders = [folder(n, GB, [n, COUNT + n] if n < half else [n]) for n in range(2 * half)]
    for each in folders:
        each["members"][0]["charged"] = GB
    return [{"name": "p", "size": half * GB}], accounts, folders, []


def capped():
    """Like `owner`, but it's the account's sponsor limit that makes the charges move."""
    pools, accounts, folders, batch = owner()
    accounts[0] = account(0, 10**15, sponsor_limit=COUNT * GB)
    return pools, accounts, folders, batch


def handover():
    """One upload moves all of an account's folders to the same other sponsor."""
    accounts = [account(n, COUNT * GB) for n in range(2)]
    folders = [folder(n, GB, [0, 1]) for n in range(COUNT)]
    return [], accounts, folders, [{"id": "u", "account": "a0", "size": COUNT * GB}]


def check_charges(request, answer):
    """Checks the charges against the request, and returns how many uploads were accepted."""
    decided = zip(request["uploads"], answer["decisions"], strict=True)
    accepted = [upload for upload, decision in decided if decision["verdict"] == "accepted"]
    added, used, drawn = Counter(), Counter(), Counter()
    for upload in accepted:
        added[upload.get("folder", upload["account"])] += upload["size"]

    stored = request["storage"]
    for before, after in zip(stored["folders"], answer["storage"]["folders"], strict=True):
        assert sum(m["charged"] for m in after["members"]) == before["size"] + added[before["name"]]
        for agreed, member in zip(before["members"], after["members"], strict=True):
            assert member["account"] == agreed["account"] and member["charged"] <= agreed["limit"]
            used[member["account"]] += member["charged"]

    for before, usage in zip(stored["accounts"], answer["usage"], strict=True):
        total = before.get("private", 0) + added[before["name"]] + used[before["name"]]
        assert usage["sponsored"] == used[before["name"]] <= before.get("sponsor_limit", total)
        assert usage["from_allowance"] == min(total, before["allowance"])
        assert usage["from_pool"] <= before.get("pool_limit", total)
        assert usage["from_allowance"] + usage["from_pool"] + usage["overdraft"] == total
        drawn[before.get("pool")] += usage["from_pool"]

    assert drawn[None] == 0 and all(drawn[pool["name"]] <= pool["size"] for pool in stored["pools"])
    return len(accepted)


def check_refusals(request, answer):
    """Each refusal's group has to show, by plain counting, that its bytes were missing: what only
    the group can pay for is that much more than it has room for."""
    stored = request["storage"]
    pools, accounts, folders = (
        {each["name"]: each for each in stored[kind]} for kind in ("pools", "accounts", "folders")
    )
    overdrafts = {usage["account"]: usage["overdraft"] for usage in answer["usage"]}
    sizes = {name: each.get("private", 0) for name, each in accounts.items()}
    sizes |= {name: each["size"] for name, each in folders.items()}
    folders_of = defaultdict(list)
    for name, each in folders.items():
        for member in each["members"]:
            folders_of[member["account"]].append(name)

    @cache
    def measure(at):
        """The group's room, its sponsors, and how much of each place's files others can pay for."""
        group = answer["groups"][at]
        room = sum(pools[name]["size"] for name in group["full_pools"])
        sponsors = set(group["full_accounts"])
        for name in group["full_accounts"]:
            account = accounts[name]
            room += account["allowance"] + overdrafts[name]
            if "pool" in account and account["pool"] not in group["full_pools"]:
                assert {"pool_limit": name} in group["limits"]
                room += account["pool_limit"]
        for limit in group["limits"]:
            if "sponsor_limit" in limit:
                sponsors.add(limit["sponsor_limit"])
                room += accounts[limit["sponsor_limit"]]["sponsor_limit"]

        ways_out = {name: way_out(name, sponsors) for who in sponsors for name in folders_of[who]}
        return room, sponsors, ways_out | dict.fromkeys(group["full_accounts"], 0)

    def way_out(name, sponsors):
        return sum(m["limit"] for m in folders[name]["members"] if m["account"] not in sponsors)

    decided = zip(request["uploads"], answer["decisions"])
    for upload, decision in sorted(decided, key=lambda pair: "folder" in pair[0]):
        place = upload.get("folder", upload["account"])
        sizes[place] += upload["size"]
        if decision["verdict"] == "accepted":
            continue

        shortage = decision["verdict"]["no_space"]
        room, sponsors, ways_out = measure(shortage["group"])
        if place not in ways_out:
            ways_out = ways_out | {place: way_out(place, sponsors)}
        trapped = sum(max(0, sizes[name] - out) for name, out in ways_out.items())
        assert trapped - room == shortage["short_by"] > 0, upload
        sizes[place] -= upload["size"]


def child_seconds():
    used = resource.getrusage(resource.RUSAGE_CHILDREN)
    return used.ru_utime + used.ru_stime


def settle(request):
    """Returns the answer, and how many seconds of processor time it took."""
    text = json.dumps(request).encode()
    start = child_seconds()
    output = subprocess.check_output([os.environ["PROGRAM"], "--json"], input=text)
    return json.loads(output), child_seconds() - start


# In these, each of many uploads may search a whole group, so their times aren't checked.
CROWDED = friends, overfull, teams, limited, hub

for shape in *CROWDED, chain, patron, owner, lapsed, shrunk, capped, handover:
    pools, accounts, folders, batch = shape()
    storage = {"pools": pools, "accounts": accounts, "folders": folders}
    request = {"storage": storage, "uploads": batch}
    answer, seconds = settle(request)
    accepted = check_charges(request, answer)
    print(f"{shape.__name__}: {accepted} of {len(batch)} accepted in {seconds:.1f} s", flush=True)
    check_refusals(request, answer)

    again, idle_seconds = settle({"storage": answer["storage"]})
    assert (again["storage"], again["usage"]) == (answer["storage"], answer["usage"])

    # Settling again shifts nothing, so it shows what a request of this size costs on this machine.
    if shape not in CROWDED:
        assert seconds < 1 + 10 * idle_seconds, f"settling it again took only {idle_seconds:.2f} s"

    overdrafts = [usage["overdraft"] for usage in answer["usage"]]
    assert any(overdrafts) == (shape in (overfull, limited))
    if any(overdrafts):
        before, _ = settle({"storage": storage})
        assert overdrafts == [usage["overdraft"] for usage in before["usage"]]
    if shape is limited:
        kinds = {kind for group in answer["groups"] for limit in group["limits"] for kind in limit}
        assert kinds == {"member_limit", "sponsor_limit", "pool_limit"}
    if shape is chain:
        verdicts = [decision["verdict"] for decision in answer["decisions"]]
        assert verdicts == [{"no_space": {"short_by": 1, "group": 0}}, "accepted"]
        assert len(answer["groups"][0]["full_accounts"]) == COUNT
