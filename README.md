# Page experiments that collide

This is an HTTP service for running several page experiments at once, without letting them overwrite
each other or contradict an offer. Marketers draft variants as edits to structured pages. The service
finds the ones that collide, and proposes which experiments must exclude each other. A client approves
each preview, and the site then fetches one consistent edition of its pages for each visitor. The site
also reports conversions, and the service says which variant won.

To build it and start it, run:

    stet build && tmp/main

It serves http://127.0.0.1:8080 and keeps its data in data/. The variables HOST, PORT and DATA change
those.

## An example
One marketer tests a free trial headline, and another removes the trial button from the next page.
With a new server running, paste this into bash in another terminal. It needs curl and python3.

```sh
api() { curl -s "127.0.0.1:8080$3" -X "$2" -H "Authorization: Bearer $1" ${4:+--json "$4"}; echo; }
field() { python3 -c "import json, sys; print(json.load(sys.stdin)['$1'])"; }
join() { curl -s 127.0.0.1:8080/join -d "name=$1&password=a+long+password" | field token; }

# Ann makes a site, adds Cy as its client, saves its pages and gets a key for its own server.
ann=$(join ann); cy=$(join cy)
site=/sites/$(api $ann POST /sites '{"name": "Shop"}' | field id)
api $ann PUT $site/people/cy '{"role": "client"}'
api $ann PUT $site/pages '{"revision": 0, "pages": {
  "home": {"links": ["pricing"], "blocks": [
    {"id": "headline", "kind": "heading", "fields": {"text": "Welcome"}}]},
  "pricing": {"blocks": [
    {"id": "trial", "kind": "button", "offers": {"states": {"trial": "14 days"}}}]}}}'
key=$(api $ann POST $site/keys '{"label": "web"}' | field key)

# The headline states the trial's terms, and requires another block on its route to offer it.
headline=$(api $ann POST $site/experiments '{"name": "Trial headline", "goals": ["signup"],
  "audience": {"country": {"one_of": ["US", "CA"]}},
  "variants": [{"name": "control"}, {"name": "free", "edits": [
    {"type": "set_field", "page": "home", "block": "headline", "field": "text",
     "value": "Try it free for 14 days"},
    {"type": "set_offers", "page": "home", "block": "headline",
     "offers": {"states": {"trial": "14 days"}, "requires": ["trial"]}}]}]}' | field id)
button=$(api $ann POST $site/experiments '{"name": "No trial button",
  "variants": [{"name": "control"}, {"name": "bare", "edits": [
    {"type": "remove_block", "page": "pricing", "block": "trial"}]}]}' | field id)

# "pricing/trial no longer offers trial, but home/headline states trial as '14 days'"
api $ann GET $site/experiments/$button/collisions

# Cy approves both previews.
for id in $headline $button; do
  seen=$(api $cy GET $site/experiments/$id/preview | field fingerprint)
  api $cy POST $site/experiments/$id/approve "{\"fingerprint\": \"$seen\"}"
done

# The headline launches, and the visitor v1 gets one of its two variants.
api $ann POST $site/experiments/$headline/launch '{}'
api $key POST /editions '{"visitor": "v1", "attributes": {"country": "US"}}'

# The button's test has to exclude the headline's. v1 keeps their variant, even on signing in as u1.
api $ann POST $site/experiments/$button/launch "{\"exclude\": [\"$headline\"]}"
api $key POST /editions '{"visitor": "u1", "previous": "v1", "attributes": {"country": "US"}}'

# The site reports their signup, and the results show one visitor and one conversion.
api $key POST /conversions '{"visitor": "u1", "goal": "signup"}'
api $cy GET $site/experiments/$headline/results

# The headline wins, which pauses the test that removes its button, and bars it from resuming.
api $ann POST $site/experiments/$headline/promote '{"variant": "free"}'
```

## The data
- **A page** has `blocks`, and `links` to the pages that can come next. A block has an `id`, a
  `kind`, text `fields` and `offers`. It `states` offers with their terms, and `requires` those that
  another block on the route has to state. Two pages share a **route** if they're the same page, or if
  links lead from one to the other. Names are 1 to 64 of a-z, 0-9, - and _.
- **A plan** has a `name`, an `audience` and `variants`, each with a `name`, a `weight` (1 if left
  out) and `edits`. An audience gives attributes a `one_of` or a `none_of`. A plan may also list
  `goals`, which are up to 5 different names.
- **A visitor's `attributes`** map names to text. One that's null, or has over 200 bytes, counts as one
  that they lack, and a null `attributes` counts as none. A value of another type gets 400, and so
  does a key that isn't a name, such as `Country`. The whole request can have 64 KiB.
- **An edit** names a `page`. Its `type` is `set_field`, `set_offers` or `remove_block`, as above,
  or `add_block`, with a whole `block` and the id of the one that it goes `after` (none for the top).

## When experiments collide
- **Two variants clash** if they write the same field, offers, block or position, if they state
  different terms for an offer on one route, if one withdraws an offer that the other states or
  requires on that route, or if a marketer has recorded them as incompatible.
- **Experiments whose variants clash exclude each other,** so no visitor joins both.
- **One of the two gives way** to the other, since a visitor may have joined both before they came to
  exclude each other. It's then **withheld** from that visitor: they stay in it, but their edition
  leaves it out until the other has ended, even while the other is paused. An experiment that's being
  launched or resumed gives way to each that it comes to exclude. Otherwise a paused one gives way to
  a running one, and if both are running or both paused, the one launched or resumed later gives way.
- **A winner bars** each other experiment that hasn't ended and that contradicts it: one of the two
  withdraws an offer that the other states or requires in a different block on that route. Launching
  or promoting that one gets 409 `incompatible`. It can only be ended, or if it's a draft, revised or
  deleted.
- **Saving pages pauses** each running experiment whose edits no longer apply, or that loses an offer:
  a variant states it, and another block on that route that stated it has gone, no longer states it or
  no longer shares the route. That holds even if a third block still states it. It needs a new
  approval, as does a draft or a paused one that loses an offer. None is barred.

## Signing in
When a visitor's id changes, as from a cookie to an account, send the old one as `previous`. The new
id takes over its variant of each running or paused experiment, whatever their attributes are now, and
keeps its own wherever it has already joined. It then joins others as usual, except any that's kept
apart from a running or paused experiment that `previous` is in.

**Send `previous` on every call.** A call without it knows only the new id's own experiments, and may
join a rival of the old id's (see Limits). One that has nothing to carry over or join saves nothing.

The old id keeps its variants, and still works. In an experiment that was carried over, the two are one
visitor, who converts once for each goal under either id. A `previous` that's unknown on this site,
null or the same as `visitor` is ignored. Each id has 1 to 200 bytes.

## Results
If a plan has goals, a visitor is counted under their variant when their joining is saved. A report
counts in each experiment that lists its goal and that the visitor's saved variants would show them at
that moment, and only once for each goal. If it would count but there's no room to save it, it gets
507 and counts nowhere. Sending it again is always safe.

    {"final": false, "variants": [
      {"name": "control", "visitors": 1000, "goals": {"signup": {"converted": 50, "rate": 0.0500}}},
      {"name": "free", "visitors": 1000, "goals": {"signup":
        {"converted": 90, "rate": 0.0900, "lift": 0.8000, "verdict": "better"}}}]}

Variants are in the plan's order, and the first is the baseline. `rate` is converted ÷ visitors, and
`lift` is the rate ÷ the baseline's rate, less 1. Each has four places, and is left out where it would
divide by zero. `final` is true once the experiment has ended or been promoted.

For a `verdict`, take the variant and the baseline, with n and m visitors, and let p be the rate of
the two together.
- It's `too_early` if either has no visitors, or if any of np, mp, n(1−p) and m(1−p) is under 10.
- Otherwise z is its rate less the baseline's, divided by √(p(1−p)(1/n + 1/m)). It's `better` at 3 or
  more, `worse` at −3 or less, and else `unclear`.

**A verdict can be false.** The bar is 3 because marketers look daily: 30 looks at two equal variants
gave a false verdict in 3% of tests, against 30% with the usual 1.96. That's for one variant and one
goal. **More variants and more goals raise the risk,** since each is another chance. A verdict never
causes or blocks a promotion.

## Routes
Send a bearer token from `/join` or `/login`. A site's owner can do whatever a marketer can. S is
`/sites/:site`, and E is `S/experiments/:id`. A refusal is `{"error": CODE, "message": TEXT}`.

| Route | Who | Body, and what it does |
|-|-|-|
| `POST /join`, `/login` | anyone | `{name, password}`. A new name can't have an `@`. `POST /logout` ends the session |
| `POST /sites`, `GET /sites` | a member | `{name}`. Its maker owns it |
| `GET S/people` | its people | |
| `PUT`, `DELETE S/people/:name` | owner | `{role}`, which is `marketer` or `client` |
| `POST`, `GET S/keys`, `DELETE S/keys/:id` | owner | `{label}`. The key is shown once |
| `GET S/pages` | its people | |
| `PUT S/pages` | marketer | `{revision, pages}`, with the revision last read. Says what it `paused` |
| `GET S/experiments`, `E` | its people | `E` has the plan, the status and what it `excludes` |
| `POST S/experiments`, `PUT E` | marketer | A plan. Only a draft can be revised |
| `DELETE E` | marketer | For a draft, or one that has ended |
| `GET E/collisions` | its people | Each clash, and whether the experiments `must_exclude` each other |
| `GET S/incompatibilities` | its people | |
| `POST S/incompatibilities`, `DELETE …/:id` | marketer | `{experiment, variant, other_experiment, other_variant, reason}` |
| `GET E/preview` | its people | Each variant's look, and a `fingerprint` |
| `POST E/approve` | client | `{fingerprint}` |
| `POST E/launch` | marketer | `{exclude}`, accepting the proposal. It also resumes |
| `POST E/pause`, `E/end` | marketer | |
| `POST E/promote` | marketer | `{variant}` becomes permanent. Says what it `paused` |
| `GET E/results` | its people | Each variant's visitors, and how it did on each goal. 409 `no_goals` if the plan has none |
| `POST /editions` | a site's key | `{visitor, previous, attributes}`. Returns their `variants` and all of their `pages` |
| `POST /conversions` | a site's key | `{visitor, goal}`. Gets 204 whether or not it counted |

The lists of sites and experiments come 100 at a time: pass a reply's `next` as `?from=`.

## Sizes
| What | The most that it can have |
|-|-|
| A site's pages | 100 pages, 2,000 blocks, 2,000 offers stated or required (8 in a block) and 500 KB |
| A site | 1,000 experiments (40 that haven't ended), 500 incompatibilities, 200 people, 100 keys and 10 million visitors in experiments |
| A plan | 8 variants (and at least 2), 100 edits, 20 conditions of 300 values each, 5 goals and 64 KiB |
| A member | 100 sites of their own |

The 500 KB is 500,000 bytes of `pages` as `GET` returns them: in UTF-8, without whitespace, and with
each `fields`, `offers` and `links` filled in. So it can be more than was sent. Past it, a save gets
409 with the size that was counted. The request can have 2 MB, which is enough to escape every
character outside ASCII, and a larger one gets 413.

A plan's 64 KiB is counted as it's sent, so `\u` escapes use it up sooner. A larger one gets 413.

## Limits
### Offers and winners
- **A block that quotes an offer's terms should state them.** If it only requires the offer, the terms
  can change under it.
- **Pages that are only linked from a third share no route,** so a clash between their offers has to
  be recorded by hand.
- **A winner only bars the plans that are there when it wins.** One that's written or revised later is
  judged only against the pages as they stand, so it can remove the button for a trial that a winning
  headline only states. To keep the button for good, have the headline require its offer too.
  Promotions from before bars were added bar nothing.
- **A paused variant or a draft that doesn't fit the pages isn't compared until it fits again.** A rival
  can launch meanwhile and take its visitors, and a winner doesn't bar it unless the win makes it fit.

### Exclusions
- **Incompatible variants are kept from a visitor only while both experiments are under way.** Once one
  has ended, its visitors can join the other.
- **Visitors from whom an experiment is withheld stay counted and can't convert,** so its rates fall.
- **A visitor can lose an experiment to one that's itself withheld from them.** If C gives way to B,
  and B to A, a visitor who is in all three is shown only A.

### People who have several ids
- **People who name the same `previous` are one visitor** in what's carried over, as when they share a
  browser.
- **Two ids that each joined an experiment by themselves stay two visitors in it,** each with its own
  variant and conversions. That includes an experiment that both join after signing in.
- **Two ids that are in experiments which exclude each other each keep their own.** If the old id's
  gives way to the new id's, it's carried over and withheld. Otherwise it isn't carried over until a
  call sends `previous` after the new id's has ended. So incompatible variants are kept from each id,
  and a person who has two can still see both.
- **Only a call with `previous` is kept from the rivals of that id's experiments.** If one of those
  wasn't carried over, a call without `previous` may still join its rival, and the new id then stays
  in it. So a person can go from "Try it free" to a page with no button.

### Running the service
- **A visitor who can't be saved,** at the site's limit or on a full disk, still gets 200. They get
  the variants already saved for them, or else the permanent pages. They may join on a later visit,
  and aren't counted until they do. Nothing is carried over to them either, until a call that has room
  sends `previous`. An old id and a new one each count toward the site's limit.
- **Forgetting takes about 9 seconds for each 100,000 visitors, and each ending starts it again.** A
  visitor whose experiments have all ended counts toward the site's limit until they're forgotten.
- **A name can't be an email address,** since the service can't check whose it is. `/join` refuses any
  name with an `@`, by 400 `bad_name`. A member who already has an address as their name keeps their
  account and sites. Adding them to a site gets 404, which says to sign up under a name without an `@`.
- **Everyone who can sign up is trusted,** so whoever runs the service has to keep strangers from
  `/join`. All sites share one store. One member's drafts can fill its memory, and saving pages on the
  costliest site holds up all other writes for about half a second.

## What's proved and what's tested
`stet prove --thorough` checks the proofs, and `stet test --thorough --scripts` runs the tests. The
proofs are about calls that return, so they don't rule out a panic, and they take the store's library
at its word. A visitor here is one id, and a variant is only compared while it fits the pages.

### The promises in SPEC.md
- **No visitor receives two variants that were recorded or detected as incompatible.** This is proved
  of every edition, whichever routes wrote the data.
- **Launching an experiment never changes a visitor's assignment.** It's proved that no route changes a
  saved variant before its experiment ends, and that a launch withholds none that a visitor was shown.
- **A winner pauses each running experiment whose edits no longer apply.** The decision to pause is
  proved. Judging whether one variant's edits still apply is only tested.
- **Collisions are found, and exclusions are proposed.** It's proved that two variants clash if they
  write the same thing, or if blocks that they edit disagree about an offer on one route. It's also
  proved that audiences which could share a visitor are reported as overlapping. Working out what an
  edit writes, what it does to offers and which pages share a route is only tested.
- **Clients approve previews before launch.** It's proved that no launch skips the check of its
  approval. The check itself, and making the preview, are only tested.
- **Each visitor gets one consistent edition.** It's proved that an edition is the permanent pages with
  just its variants' edits made. That those edits fit together and leave the offers sound is only
  tested.
- **The data is stored.** That it survives crashes, power cuts and a failing disk is only tested.

### Proved for every route
These hold of the saved data after every write, including those of routes that are added later. The
first two assume that it began empty and was only written by routes that pass the proof.
- Running or paused experiments that clash exclude each other. Whatever runs fits the saved pages, and
  isn't recorded as incompatible with a winner.
- Only a site's owner changes its people, and no role can both launch and approve.
- No change to pages, records or experiments, apart from an approval, skips the check that it's a
  marketer's. That the check lets the right roles through is only tested.
- An experiment's counts only change while it's running, and are only removed once it's deleted.

### Proved of the functions that decide
It's only tested that these functions are given the right values, such as a plan's audience and edits,
and that their answers are sent and saved.
- **Collisions.** Those that are reported are exactly the experiments that clash or are recorded.
- **Launches.** Its approval aside, a launch is accepted exactly if its variants fit, it's neither
  barred nor recorded against a winner, and the proposed exclusions are accepted. It keeps its earlier
  exclusions, adds just those that were accepted or that it collides with, and changes no other
  experiment.
- **Winners.** The pages become the winner's. It pauses exactly those that are incompatible with it or
  no longer apply, and bars exactly those that contradict it. A barred experiment is never launched or
  promoted, and new pages lift no bar.
- **New pages.** A save pauses exactly those that no longer apply or that lose an offer, and takes the
  approval of any draft or paused one that loses one. Listing blocks' offers is only tested.
- **Giving way.** The experiment that gives way is the one described above, and an edition has the
  visitor's variant of each running experiment that isn't withheld. While an exclusion lasts, a visitor
  who was shown one side never gets the other.
- **Audiences.** Apart from what's carried over, a visitor joins exactly the running experiments whose
  conditions they meet, unless one of their own experiments or the previous id's keeps them out.
- **Signing in.** The new id takes over each variant of a running or paused experiment, unless it's
  already in that one or in one that gives way to it. No id loses a variant from its edition, and a
  visit changes no page, experiment or other id's variants. A visit that gains nothing changes nothing.
- **Counting.** A visit adds one visitor under each new variant that it saves, if that plan has goals
  and the variant wasn't carried over. A report adds one conversion in just those experiments that list
  its goal, that the visitor's edition has and where no id that shares the variant has reached it yet.
  A report changes no edition, and one that counts nowhere changes nothing.
- **Rates and verdicts.** Given the counts, a rate and a lift are right to four places, and a verdict
  follows its formula with the fractions multiplied out. Equal rates never get `better` or `worse`.
  That the formula was multiplied out correctly is only tested.

### Checked on every write
A write that would break one of these is refused. They aren't proved, though the proofs about
exclusions and counts rest on them.
- An approval is a client's own and is of that plan. A launched plan never changes.
- An ending is final, so an ended experiment's counts never change. It also starts the forgetting.
- An exclusion lasts until one of its experiments ends. A bar lasts unless a draft is revised, and a
  barred experiment is never running.
- A conversion is remembered until its experiment ends, and so is the id that first joined a variant
  which was carried over.
- A count never falls, and rises by no more than the visitors who join or convert in that write. A
  deleted experiment leaves no results.

### Only tested
- Clashes, contradictions, lost offers, routes and whether edits fit are compared with plain versions
  on random sites. That covers harmless variants, and the requirements that a variant takes on. The
  plain versions make their edits with the real code, which is tested by examples.
- The whole server is compared with a plain version, through random drafts, approvals, launches,
  records, winners, sign-ins, conversions, results, power cuts and full disks.
- Tests try what each role may do, when an approval lapses, and that sites can't see each other. They
  check that a key only fetches editions and reports conversions, and learns nothing of drafts.
- Tests cover forgetting visitors, running out of disk or memory, and that a call which changes nothing
  writes nothing to the disk. That a visitor at the site's limit isn't refused is also proved.
- Tests check that every name which `/join` accepts can be added to a site.
- The split by weight, odd attributes, old fingerprints, refusals' wording, paging, races and the sizes
  are tested too. The limit on visitors is tested with 2 in place of 10 million.
- The largest pages and plans go through the built server, and so does the example above.
