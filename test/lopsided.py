#!/usr/bin/env python3
"""Checks that sites whose bulk is all in one place stay within the built server's CPU limits."""
import json
import sys
import timeit

sys.dont_write_bytecode = True
from harness import EDITS, EXPERIMENTS, VARIANTS, Refused, call, open_site, run_plan, running_server

BLOCK = {"id": "b".rjust(64, "0"), "kind": "text"}
PLACE = {"page": "p", "block": BLOCK["id"]}

PAGES = {
    "many fields": {"blocks": [{**BLOCK, "fields": {f"{i:x}": "" for i in range(50_000)}}]},
    "many blocks": {"blocks": [{**BLOCK, "id": f"{i:064}"} for i in range(1_999)] + [BLOCK]},
    "many links": {"blocks": [BLOCK], "links": ["p"] * 120_000},
}

EDIT_LISTS = {
    "fields": [{"type": "set_field", **PLACE, "field": f"f{i}", "value": ""} for i in range(EDITS)],
    "offers": [{"type": "set_offers", **PLACE, "offers": {}}] * EDITS,
    "blocks": [{"type": "remove_block", **PLACE},
               {"type": "add_block", "page": "p", "block": BLOCK}] * (EDITS // 2),
}


def plan_of(edits):
    return {"name": "A test", "variants": [{"name": "control"}, {"name": "test", "edits": edits}]}


def try_edits(owner, client, page, edits):
    site, ids = open_site(owner, "Lopsided", {"p": page}), []
    for _ in range(EXPERIMENTS):
        ids.append(run_plan(owner, client, site, plan_of(edits), ids))

    key = call(owner, "POST", site + "/keys", {"label": "web"})["key"]
    assert len(call(key, "POST", "/editions", {"visitor": "v"})["variants"]) == 1
    saved = call(owner, "PUT", site + "/pages", {"revision": 1, "pages": {"p": page}})
    assert saved["paused"] == [], saved
    won = call(owner, "POST", f"{site}/experiments/{ids[0]}/promote", {"variant": "control"})
    assert won["paused"] == [], won


def try_long_audiences(owner):
    """Each two plans clash, and their audiences share only the last value of each condition."""
    site = open_site(owner, "Long audiences", {"p": {"blocks": [BLOCK]}})
    for number in range(EXPERIMENTS):
        values = [f"{number:03}-{i:03}" for i in range(299)] + ["shared"]
        audience = {f"a{i}": {"one_of": values} for i in range(20)}
        planned = {**plan_of(EDIT_LISTS["offers"][:1]), "audience": audience}
        path = f"{site}/experiments/" + call(owner, "POST", site + "/experiments", planned)["id"]

    found = call(owner, "GET", path + "/collisions")["collisions"]
    assert [it["must_exclude"] for it in found] == [True] * (EXPERIMENTS - 1)

    # Both load every plan. A launch compares their audiences too, while all other writes wait.
    loading, comparing = (
        min(timeit.repeat(lambda: call(owner, "GET", path + end), number=1, repeat=10))
        for end in ["", "/collisions"]
    )
    print(f"loading took {loading:.3f} s, and comparing took {comparing:.3f} s")
    assert comparing < 10 * loading


def try_many_requirements(owner, client):
    """Each variant withdraws an offer that nearly every block needs, so a winner bars them all."""
    def block(number, offers):
        return {"id": f"{number:064}", "kind": "text", "offers": offers}

    name, buttons = "p" * 64, EXPERIMENTS + 1
    blocks = [block(number, {"states": {"trial": ""}}) for number in range(buttons)]
    blocks += [block(number, {"requires": ["trial"]}) for number in range(buttons, 2_000)]
    pages = {name: {"blocks": blocks}}
    site, ids = open_site(owner, "Many requirements", pages), []
    for number in range(EXPERIMENTS):
        edits = [{"type": "remove_block", "page": name, "block": blocks[number]["id"]}]
        variants = [{"name": f"v{variant}", "edits": edits} for variant in range(VARIANTS)]
        ids.append(run_plan(owner, client, site, {"name": "A test", "variants": variants}, ids))

    assert call(owner, "PUT", site + "/pages", {"revision": 1, "pages": pages})["paused"] == []
    won = call(owner, "POST", f"{site}/experiments/{ids[0]}/promote", {"variant": "v0"})
    assert won["paused"] == ids[1:], won
    try:
        call(owner, "POST", f"{site}/experiments/{ids[-1]}/launch", {})
        assert False, "a barred experiment resumed"
    except Refused as refusal:
        assert refusal.status == 409 and ids[0] in str(refusal), refusal


def try_many_statements(owner, client):
    """Every block states the same offers, so each that a plan edits is compared with them all."""
    offers = {"states": {letter * 64: "" for letter in "abcdefgh"}}
    blocks = [{"id": f"{number:064}", "kind": "text", "offers": offers} for number in range(250)]
    site, ids = open_site(owner, "Many statements", {"p": {"blocks": blocks}}), []
    for number in range(EXPERIMENTS):
        edits = [{"type": "set_field", "page": "p", "block": block["id"], "field": f"f{number}", "value": ""}
                 for block in blocks[:EDITS]]
        ids.append(run_plan(owner, client, site, plan_of(edits)))

    for revision, kept, paused in [(1, blocks, []), (2, blocks[:-1], ids)]:
        sent = {"revision": revision, "pages": {"p": {"blocks": kept}}}
        assert call(owner, "PUT", site + "/pages", sent)["paused"] == paused


def try_escapes(owner):
    """The fullest pages, in letters that are three times as long as `call` sends them."""
    def page(text):
        return {"blocks": [{**BLOCK, "fields": {"text": text}, "offers": {"states": {}, "requires": []}}],
                "links": []}

    room = 500_000 - len(json.dumps({"p": page("")}, separators=(",", ":")))
    fullest = {"p": page("я" * (room // 2) + "a" * (room % 2))}
    site = open_site(owner, "Escapes", fullest)
    assert call(owner, "GET", site + "/pages")["pages"] == fullest

    # This is the most that a request can hold, in the smallest parts.
    try:
        call(owner, "PUT", site + "/pages", {"revision": 1, "pages": {"p": {"blocks": [], "links": ["p"] * 499_980}}})
        assert False, "pages over the limit were saved"
    except Refused as refusal:
        assert refusal.status == 409 and "1999949 bytes" in str(refusal), refusal


with running_server() as (owner, client):
    try_many_requirements(owner, client)
    try_many_statements(owner, client)
    try_escapes(owner)
    try_long_audiences(owner)
    for page_name, page in PAGES.items():
        for edits_name, edits in EDIT_LISTS.items():
            print(f"{page_name}, and edits of {edits_name}", flush=True)
            try_edits(owner, client, page, edits)
