#!/usr/bin/env python3
"""Sends the largest site that the limits allow through each route of the built server."""
import concurrent.futures
import sys

sys.dont_write_bytecode = True
from harness import EDITS, EXPERIMENTS, VARIANTS, call, open_site, run_plan, running_server

PAGES, BLOCKS_PER_PAGE, RECORDS = 100, 20, 500
GOALS = [letter * 64 for letter in "abcde"]


def offers(page, block, shape):
    """Each page has 20 of the site's 2,000 offers, in a shape that takes long to check."""
    names = ["abcdefgh", "abcdefgh", "abcd"][block] if block < 3 else ""
    if shape == "own terms on each page":
        return {"states": {name: str(page) for name in names}}
    return {"states": {name: "x" for name in names[:4]}, "requires": list("abcd")[:len(names[4:])]}


def pages(shape):
    def links(page):
        return [f"p{other}" for other in range(PAGES) if other != page and shape != "own terms on each page"]

    return {
        f"p{page}": {
            "links": links(page),
            "blocks": [
                {"id": f"b{block}", "kind": "text", "fields": {"text": "words " * 20},
                 "offers": offers(page, block, shape)}
                for block in range(BLOCKS_PER_PAGE)
            ],
        }
        for page in range(PAGES)
    }


def edit(number, index, shape):
    if shape != "new offers":
        return {"type": "set_field", "page": f"p{index}", "block": f"b{number % 2}",
                "field": f"f{number}", "value": "a" * 500}
    page, anchor = divmod(number * VARIANTS + index % VARIANTS, BLOCKS_PER_PAGE)
    after = f"b{anchor}" if index < VARIANTS else f"n{number}-{index - VARIANTS}"
    states = {f"o{index}-{offer}": "x" for offer in range(8)}
    block = {"id": f"n{number}-{index}", "kind": "text", "offers": {"states": states}}
    return {"type": "add_block", "page": f"p{page}", "after": after, "block": block}


def plan(number, shape):
    """No two plans clash, so no comparison ends early, and a visitor joins them all."""
    variants = [
        {"name": f"v{variant}",
         "edits": [edit(number, index, shape) for index in range(variant, EDITS, VARIANTS)]}
        for variant in range(VARIANTS)
    ]
    audience = {"country": {"none_of": [f"c{i}" for i in range(300)]}}
    return {"name": f"Experiment {number}", "audience": audience, "variants": variants,
            "goals": GOALS}


def longest_id(visitor):
    return str(visitor).rjust(200, "v")


def try_site(owner, client, shape, records):
    site = open_site(owner, shape, pages(shape))
    key = call(owner, "POST", site + "/keys", {"label": "web"})["key"]

    def visit(visitor, previous=None):
        body = {"visitor": longest_id(visitor), "previous": previous and longest_id(previous)}
        return call(key, "POST", "/editions", body)["variants"]

    def convert(visitor):
        for goal in GOALS:
            call(key, "POST", "/conversions", {"visitor": longest_id(visitor), "goal": goal})

    # One account takes over each experiment from a different cookie.
    ids, cookies = [], []
    for number in range(EXPERIMENTS):
        ids.append(run_plan(owner, client, site, plan(number, shape)))
        cookies.append(visit(f"cookie {number}"))
        account = visit("account", f"cookie {number}")
    assert account == {experiment: cookie[experiment] for experiment, cookie in zip(ids, cookies)}
    assert visit("second account", "account") == account
    convert("second account")
    convert("account")
    path = f"{site}/experiments/{ids[-1]}"

    assert call(owner, "GET", path + "/collisions") == {"collisions": []}
    assert call(owner, "GET", path)["status"] == "running"
    assert call(owner, "PUT", site + "/pages", {"revision": 1, "pages": pages(shape)})["paused"] == []

    with concurrent.futures.ThreadPoolExecutor(8) as pool:
        first = list(pool.map(visit, range(50)))
        assert all(len(variants) == EXPERIMENTS for variants in first)
        assert list(pool.map(visit, range(50))) == first
        assert list(pool.map(lambda it: visit(f"user {it}", str(it)), range(20))) == first[:20]
        list(pool.map(convert, [visitor // 2 for visitor in range(20)]))
        list(pool.map(convert, [f"user {visitor}" for visitor in range(5, 15)]))

    for experiment in ids:
        for variant in call(client, "GET", f"{site}/experiments/{experiment}/results")["variants"]:
            shown = [variants.get(experiment) == variant["name"] for variants in first + cookies]
            converted = sum(shown[:15]) + (account[experiment] == variant["name"])
            assert variant["visitors"] == sum(shown), variant
            assert all(variant["goals"][goal]["converted"] == converted for goal in GOALS), variant

    for _ in range(records):
        call(owner, "POST", site + "/incompatibilities", {
            "experiment": ids[0], "variant": "v0", "other_experiment": ids[1],
            "other_variant": "v0", "reason": "r" * 200,
        })
    assert len(call(owner, "GET", site + "/incompatibilities")["incompatibilities"]) == records
    assert len(visit(0)) == EXPERIMENTS - 1

    # The winner needs room, so this drops blocks that no plan edits, or shares an offer with.
    smaller = pages(shape)
    for page in range(PAGES // 2, PAGES):
        del smaller[f"p{page}"]["blocks"][2 if shape == "new offers" else 3:]
    assert call(owner, "PUT", site + "/pages", {"revision": 2, "pages": smaller})["paused"] == []
    won = call(owner, "POST", f"{site}/experiments/{ids[0]}/promote", {"variant": "v0"})
    assert won["paused"] == [ids[1]], won

    # Every plan shares an offer with these blocks, or with the winner's, which this drops too.
    del smaller[f"p{PAGES - 1}"]["blocks"][2:]
    saved = call(owner, "PUT", site + "/pages", {"revision": 4, "pages": smaller})
    assert saved["paused"] == ids[2:], saved

    call(owner, "POST", path + "/end")
    assert call(client, "GET", path + "/results")["final"]
    call(owner, "DELETE", path)


with running_server() as (owner, client):
    try_site(owner, client, "one route", RECORDS)
    try_site(owner, client, "own terms on each page", 1)
    try_site(owner, client, "new offers", 1)
