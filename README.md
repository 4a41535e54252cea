# Page experiments that collide

An HTTP service that runs page experiments side by side. Marketers draft variants as edits to
structured pages. The service finds the ones that overwrite each other or contradict an offer, and
proposes which experiments must exclude each other. A client approves each preview, and the site
fetches one consistent edition for each visitor.

    stet build && tmp/main

That serves http://127.0.0.1:8080 and keeps its data in data/. HOST, PORT and DATA change those.

## An example
One marketer tests a free trial headline, and another removes the trial button from the next page.

```sh
api() { curl -s "127.0.0.1:8080$3" -X "$2" -H "Authorization: Bearer $1" ${4:+--json "$4"}; echo; }
field() { python3 -c "import json, sys; print(json.load(sys.stdin)['$1'])"; }
join() { curl -s 127.0.0.1:8080/join -d "name=$1&password=a+long+password" | field token; }

ann=$(join ann); cy=$(join cy)
site=/sites/$(api $ann POST /sites '{"name": "Shop"}' | field id)
api $ann PUT $site/people/cy '{"role": "client"}'
api $ann PUT $site/pages '{"revision": 0, "pages": {
  "home": {"links": ["pricing"], "blocks": [
    {"id": "headline", "kind": "heading", "fields": {"text": "Welcome"}}]},
  "pricing": {"blocks": [
    {"id": "trial", "kind": "button", "offers": {"states": {"trial": "14 days"}}}]}}}'

headline=$(api $ann POST $site/experiments '{"name": "Trial headline",
  "audience": {"country": {"one_of": ["US", "CA"]}},
  "variants": [{"name": "control"}, {"name": "free", "edits": [
    {"type": "set_field", "page": "home", "block": "headline", "field": "text", "value": "Try it free"},
    {"type": "set_offers", "page": "home", "block": "headline", "offers": {"requires": ["trial"]}}
  ]}]}' | field id)
button=$(api $ann POST $site/experiments '{"name": "No trial button",
  "variants": [{"name": "control"}, {"name": "bare", "edits": [
    {"type": "remove_block", "page": "pricing", "block": "trial"}]}]}' | field id)

# "pricing/trial no longer offers trial, but home/headline requires trial"
api $ann GET $site/experiments/$button/collisions

for id in $headline $button; do
  seen=$(api $cy GET $site/experiments/$id/preview | field fingerprint)
  api $cy POST $site/experiments/$id/approve "{\"fingerprint\": \"$seen\"}"
done
api $ann POST $site/experiments/$headline/launch '{}'
api $ann POST $site/experiments/$button/launch "{\"exclude\": [\"$headline\"]}"

# Each visitor is in one experiment or the other.
key=$(api $ann POST $site/keys '{"label": "web"}' | field key)
api $key POST /editions '{"visitor": "v1", "attributes": {"country": "US"}}'

# The headline wins, which pauses the test that removes its button.
api $ann POST $site/experiments/$headline/promote '{"variant": "free"}'
```

## The data
- **A page** has `blocks`, and `links` to the pages that can come next. A block has an `id`, a
  `kind`, text `fields` and `offers`. It `states` offers with their terms, and `requires` those that
  another block on the route has to state. Names are 1 to 64 of a-z, 0-9, - and _.
- **A plan** has a `name`, an `audience` and `variants`, each with a `name`, a `weight` (1 if left
  out) and `edits`. An audience gives attributes a `one_of` or a `none_of`.
- **An edit** names a `page`. Its `type` is `set_field`, `set_offers` or `remove_block`, as above,
  or `add_block`, with a whole `block` and the id of the one that it goes `after` (none for the top).
- **Two variants clash** if they write the same field, offers, block or position, if they state
  different terms for an offer on one route, if one withdraws an offer that the other states or
  requires on that route, or if a marketer has recorded them as incompatible.

## Routes
Send a bearer token from `/join` or `/login`. A site's owner can do whatever a marketer can. S is
`/sites/:site`, and E is `S/experiments/:id`. A refusal is `{"error": CODE, "message": TEXT}`.

| Route | Who | Body, and what it does |
|-|-|-|
| `POST /join`, `/login` | anyone | `{name, password}`. `POST /logout` ends the session |
| `POST /sites`, `GET /sites` | a member | `{name}`. Its maker owns it |
| `GET S/people` | its people | |
| `PUT`, `DELETE S/people/:name` | owner | `{role}`, which is `marketer` or `client` |
| `POST`, `GET S/keys`, `DELETE S/keys/:id` | owner | `{label}`. The key is shown once |
| `GET S/pages` | its people | |
| `PUT S/pages` | marketer | `{revision, pages}`, with the revision last read. Says what it `paused` |
| `GET S/experiments`, `E` | its people | `E` has the plan, the status and what it `excludes` |
| `POST S/experiments`, `PUT E` | marketer | A plan. Only a draft can be revised |
| `DELETE E` | marketer | For a draft, or one that has ended |
| `GET E/collisions` | its people | Each clash, and whether the experiments `must_exclude` each other |
| `GET S/incompatibilities` | its people | |
| `POST S/incompatibilities`, `DELETE …/:id` | marketer | `{experiment, variant, other_experiment, other_variant, reason}` |
| `GET E/preview` | its people | Each variant's look, and a `fingerprint` |
| `POST E/approve` | client | `{fingerprint}` |
| `POST E/launch` | marketer | `{exclude}`, accepting the proposal. It also resumes |
| `POST E/pause`, `E/end` | marketer | |
| `POST E/promote` | marketer | `{variant}` becomes permanent. Says what it `paused` |
| `POST /editions` | a site's key | `{visitor, attributes}`. Returns their `variants` and all of their `pages` |

The lists of sites and experiments come 100 at a time: pass a reply's `next` as `?from=`.

A site can have 100 pages, 2,000 blocks, 2,000 offers stated or required (8 in a block) and 500 KB of
pages. It can have 1,000 experiments, of which 40 haven't ended, 500 incompatibilities, 200 people
and 10 million visitors in experiments. A plan has 2 to 8 variants, 100 edits, 20 conditions of 300
values each, and 64 KiB. A member can own 100 sites.

## What's checked
**Proved,** of the functions that decide. The routes that feed them and save their answers are tested.
- No visitor is shown two experiments that exclude each other, and a launch excludes every running
  or paused experiment that it was found to collide with. Finding the collisions is only tested,
  and so is adding exclusions when the pages or the records change later.
- Adding an experiment to the end of the running order leaves each visitor every variant that they
  were shown. A launch changes no other experiment, and takes the last place. Building the running
  order from the saved experiments is only tested.
- A visitor only joins running experiments whose audience they match, and joins each of those unless
  another of theirs excludes it.
- Two audiences that could share a visitor are always reported as overlapping. Whether a visitor
  matches an audience is only tested.
- After a winner or new pages, whatever still runs has passed the check that its edits apply. New
  pages pause nothing that passes it. That check itself is only tested, against a plain version.

**Checked on every write:** nothing launches without a current client's approval of its preview as it
is then, a launched plan never changes, a visitor keeps their variant until its experiment ends, and
only the right role changes a site's people, pages, experiments and records.

**Only tested:** that variants which don't clash make a whole edition with sound offers, on random
sites and random sequences of steps; the split by weight; that sites can't see each other; races,
crashes and a failing disk; and the largest pages and plans, through the built server.
