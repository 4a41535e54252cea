#!/usr/bin/env python3
"""Checks that a marketer can stop experiments on a built server whose memory is nearly full."""
import os
import pathlib
import sys
import time

sys.dont_write_bytecode = True
from harness import EXPERIMENTS, Refused, call, open_site, run_plan, running_server

PAGES = {"home": {"blocks": [{"id": "headline", "kind": "heading"}, {"id": "hero", "kind": "image"}]}}


def plan_of(block, audience):
    edit = {"type": "set_field", "page": "home", "block": block, "field": "text", "value": "New"}
    variants = [{"name": "control"}, {"name": "test", "edits": [edit]}]
    return {"name": "A test", "audience": audience, "variants": variants}


def fill_memory(owner):
    """Saves large drafts on other sites, until one is refused."""
    values = [f"{i:07}" for i in range(300)]
    large = plan_of("hero", {f"a{i}": {"one_of": values} for i in range(20)})
    try:
        while True:
            site = open_site(owner, "Drafts", PAGES)
            for _ in range(EXPERIMENTS):
                call(owner, "POST", site + "/experiments", large)
    except Refused as refusal:
        assert refusal.status == 507, refusal


def times_written(visitor):
    """The store's journal names a row again when it's removed, and erases it only a day later."""
    files = [path for path in pathlib.Path("data").glob("state.*") if path.suffix[1:].isdigit()]
    return sum(path.read_bytes().count(visitor.encode()) for path in files)


os.environ["STET_MEMORY"] = "256M"
with running_server() as (owner, client):
    site = open_site(owner, "Shop", PAGES)
    key = call(owner, "POST", site + "/keys", {"label": "web"})["key"]
    first = run_plan(owner, client, site, plan_of("headline", {"country": {"one_of": ["US"]}}))
    second = run_plan(owner, client, site, plan_of("hero", {}))

    def visit(visitor, country):
        sent = {"visitor": visitor, "attributes": {"country": country}}
        return list(call(key, "POST", "/editions", sent)["variants"])

    for number in range(250):
        assert visit(f"v{number}", "US") == [first, second]
    assert visit("v200-wanderer", "DE") == [second]

    fill_memory(owner)
    call(owner, "POST", f"{site}/experiments/{first}/pause")
    assert visit("v111", "US") == [second]
    assert visit("newcomer", "US") in ([], [second])  # It's up to the store whether they're saved.

    fill_memory(owner)
    kept, forgotten = times_written("v111"), times_written("v200-wanderer")
    call(owner, "POST", f"{site}/experiments/{second}/end")
    assert visit("v111", "US") == []
    deadline = time.monotonic() + 30
    while times_written("v200-wanderer") == forgotten:
        assert time.monotonic() < deadline, "the sweep didn't forget a visitor"
        time.sleep(0.1)
    assert times_written("v111") == kept
