#!/usr/bin/env python3
# Runs large requests of several shapes through the built program, $PROGRAM, and checks that each
# answer adds up. An argument sets the number of accounts.
import json
import os
import random
import subprocess
import sys
import time
from collections import Counter

GB = 10**9
COUNT = int(sys.argv[1]) if len(sys.argv) > 1 else 20_000
rng = random.Random(1)


def account(n, allowance, **more):
    return {"name": f"a{n}", "allowance": allowance, **more}


def folder(n, size, members):
    listed = [{"account": f"a{member}", "limit": 10**15} for member in members]
    return {"name": f"f{n}", "size": size, "members": listed}


def uploads_to(folders, count, most):
    chosen = rng.choices(folders, k=count)
    return [
        {"id": f"u{n}", "account": f["members"][0]["account"], "folder": f["name"],
         "size": rng.randrange(most)}
        for n, f in enumerate(chosen)
    ]


def random_folders(most, neighbors):
    return [
        folder(n, rng.randrange(most), [(n + k) % COUNT for k in rng.sample(range(neighbors), 3)])
        for n in range(2 * COUNT)
    ]


def friends():
    """Anyone may share with anyone, and nine tenths of all the space ends up used."""
    folders = random_folders(7 * GB, COUNT)
    accounts = [account(n, 10 * GB, private=rng.randrange(2 * GB)) for n in range(COUNT)]
    return [], accounts, folders, uploads_to(folders, COUNT, 2 * GB)


def overfull():
    """The same, but the stored files no longer fit."""
    folders = random_folders(12 * GB, COUNT)
    accounts = [account(n, 10 * GB) for n in range(COUNT)]
    return [], accounts, folders, uploads_to(folders, 50, GB)


def teams():
    """Teams of 100 share a pool and their folders, and about half of the uploads fit."""
    pools = [{"name": f"p{n}", "size": 150 * GB} for n in range(COUNT // 100)]
    accounts = [account(n, GB, pool=f"p{n // 100}") for n in range(COUNT)]
    folders = [
        folder(n, rng.randrange(4 * GB), [n // 100 * 100 + k for k in rng.sample(range(100), 3)])
        for n in range(COUNT)
    ]
    return pools, accounts, folders, uploads_to(folders, COUNT, 2 * GB)


def chain():
    """Each account has one byte free, and an upload at one end needs them all."""
    accounts = [account(n, GB + 1) for n in range(COUNT)]
    folders = [folder(n, GB, range(n, min(n + 2, COUNT))) for n in range(COUNT)]
    batch = [{"id": f"u{size}", "account": "a0", "size": size} for size in (COUNT + 1, COUNT)]
    return [], accounts, folders, batch


def hub():
    """One account sponsors every folder, from its pool, until that runs out."""
    accounts = [account(n, GB * (n > 0), pool="p") for n in range(COUNT)]
    folders = [folder(n, GB // 2, [0, n]) for n in range(1, COUNT)]
    pools = [{"name": "p", "size": COUNT * GB // 4}]
    return pools, accounts, folders, uploads_to(folders, COUNT // 10, GB)


def owner():
    """An account's shared charges all have to move, for folders that only it sponsors."""
    accounts = [account(n, GB if n > 0 else COUNT * GB) for n in range(COUNT)]
    shared = [folder(n, GB, [0, n]) for n in range(1, COUNT)]
    return [], accounts, shared + [folder(COUNT + n, GB, [0]) for n in range(1, COUNT)], []


def check(request, answer):
    """Checks the charges against the request, and returns how many uploads were accepted."""
    decided = zip(request["uploads"], answer["decisions"], strict=True)
    accepted = [upload for upload, decision in decided if decision["verdict"] == "accepted"]
    added, used, drawn = Counter(), Counter(), Counter()
    for upload in accepted:
        added[upload.get("folder", upload["account"])] += upload["size"]

    stored = request["storage"]
    for before, after in zip(stored["folders"], answer["storage"]["folders"], strict=True):
        assert sum(m["charged"] for m in after["members"]) == before["size"] + added[before["name"]]
        for member in after["members"]:
            used[member["account"]] += member["charged"]

    for before, usage in zip(stored["accounts"], answer["usage"], strict=True):
        total = before.get("private", 0) + added[before["name"]] + used[before["name"]]
        assert usage["from_allowance"] == min(total, before["allowance"])
        assert usage["from_allowance"] + usage["from_pool"] + usage["overdraft"] == total
        drawn[before.get("pool")] += usage["from_pool"]

    assert all(drawn[pool["name"]] <= pool["size"] for pool in stored["pools"])
    return len(accepted)


for shape in friends, overfull, teams, chain, hub, owner:
    pools, accounts, folders, batch = shape()
    storage = {"pools": pools, "accounts": accounts, "folders": folders}
    request = {"storage": storage, "uploads": batch}
    text = json.dumps(request).encode()
    start = time.monotonic()
    output = subprocess.check_output([os.environ["PROGRAM"], "--json"], input=text)
    seconds = time.monotonic() - start
    answer = json.loads(output)
    accepted = check(request, answer)
    print(f"{shape.__name__}: {accepted} of {len(batch)} accepted in {seconds:.1f} s", flush=True)
    assert any(usage["overdraft"] for usage in answer["usage"]) == (shape is overfull)
    if shape is chain:
        verdicts = [decision["verdict"] for decision in answer["decisions"]]
        assert verdicts == [{"no_space": {"short_by": 1, "group": 0}}, "accepted"]
        assert len(answer["groups"][0]["full_accounts"]) == COUNT
