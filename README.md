# Page experiments that collide

An HTTP service that runs page experiments side by side. Marketers draft variants as edits to
structured pages. The service finds the ones that overwrite each other or contradict an offer, and
proposes which experiments must exclude each other. A client approves each preview, and the site
fetches one consistent edition for each visitor. The site also reports conversions, and the service
says which variant won.

    stet build && tmp/main

That serves http://127.0.0.1:8080 and keeps its data in data/. HOST, PORT and DATA change those.

## An example
One marketer tests a free trial headline, and another removes the trial button from the next page.
With a new server running, paste this into bash in another terminal. It needs curl and python3.

```sh
api() { curl -s "127.0.0.1:8080$3" -X "$2" -H "Authorization: Bearer $1" ${4:+--json "$4"}; echo; }
field() { python3 -c "import json, sys; print(json.load(sys.stdin)['$1'])"; }
join() { curl -s 127.0.0.1:8080/join -d "name=$1&password=a+long+password" | field token; }

# Ann makes a site, adds Cy as its client, saves its pages and gets a key for its own server.
ann=$(join ann); cy=$(join cy)
site=/sites/$(api $ann POST /sites '{"name": "Shop"}' | field id)
api $ann PUT $site/people/cy '{"role": "client"}'
api $ann PUT $site/pages '{"revision": 0, "pages": {
  "home": {"links": ["pricing"], "blocks": [
    {"id": "headline", "kind": "heading", "fields": {"text": "Welcome"}}]},
  "pricing": {"blocks": [
    {"id": "trial", "kind": "button", "offers": {"states": {"trial": "14 days"}}}]}}}'
key=$(api $ann POST $site/keys '{"label": "web"}' | field key)

# The headline states the trial's terms, and requires another block on its route to offer it.
headline=$(api $ann POST $site/experiments '{"name": "Trial headline", "goals": ["signup"],
  "audience": {"country": {"one_of": ["US", "CA"]}},
  "variants": [{"name": "control"}, {"name": "free", "edits": [
    {"type": "set_field", "page": "home", "block": "headline", "field": "text",
     "value": "Try it free for 14 days"},
    {"type": "set_offers", "page": "home", "block": "headline",
     "offers": {"states": {"trial": "14 days"}, "requires": ["trial"]}}]}]}' | field id)
button=$(api $ann POST $site/experiments '{"name": "No trial button",
  "variants": [{"name": "control"}, {"name": "bare", "edits": [
    {"type": "remove_block", "page": "pricing", "block": "trial"}]}]}' | field id)

# "pricing/trial no longer offers trial, but home/headline states trial as '14 days'"
api $ann GET $site/experiments/$button/collisions

# Cy approves both previews.
for id in $headline $button; do
  seen=$(api $cy GET $site/experiments/$id/preview | field fingerprint)
  api $cy POST $site/experiments/$id/approve "{\"fingerprint\": \"$seen\"}"
done

# The headline launches, and the visitor v1 gets one of its two variants.
api $ann POST $site/experiments/$headline/launch '{}'
api $key POST /editions '{"visitor": "v1", "attributes": {"country": "US"}}'

# The button's test has to exclude the headline's. v1 keeps their variant, even on signing in as u1.
api $ann POST $site/experiments/$button/launch "{\"exclude\": [\"$headline\"]}"
api $key POST /editions '{"visitor": "u1", "previous": "v1", "attributes": {"country": "US"}}'

# The site reports their signup, and the results show one visitor and one conversion.
api $key POST /conversions '{"visitor": "u1", "goal": "signup"}'
api $cy GET $site/experiments/$headline/results

# The headline wins, which pauses the test that removes its button, and bars it from resuming.
api $ann POST $site/experiments/$headline/promote '{"variant": "free"}'
```

## The data
- **A page** has `blocks`, and `links` to the pages that can come next. A block has an `id`, a
  `kind`, text `fields` and `offers`. It `states` offers with their terms, and `requires` those that
  another block on the route has to state. Names are 1 to 64 of a-z, 0-9, - and _.
- **A plan** has a `name`, an `audience` and `variants`, each with a `name`, a `weight` (1 if left
  out) and `edits`. An audience gives attributes a `one_of` or a `none_of`. A plan may also list
  `goals`, which are up to 5 different names.
- **A visitor's `attributes`** map names to text. One that's null, or has over 200 bytes, counts as one
  that they lack, and a null `attributes` counts as none. A value of another type gets 400, and so
  does a key that isn't a name, such as `Country`. The whole request can have 64 KiB.
- **An edit** names a `page`. Its `type` is `set_field`, `set_offers` or `remove_block`, as above,
  or `add_block`, with a whole `block` and the id of the one that it goes `after` (none for the top).
- **Two variants clash** if they write the same field, offers, block or position, if they state
  different terms for an offer on one route, if one withdraws an offer that the other states or
  requires on that route, or if a marketer has recorded them as incompatible.
- **A winner bars** each other open experiment that contradicts it: one of the two withdraws an offer
  that the other states or requires in a different block on that route. Launching or promoting that
  one gets 409 `incompatible`. It can only be ended, or if it's a draft, revised or deleted.
- **Saving pages pauses** each running experiment whose edits no longer apply, or that loses an offer:
  a variant states it, and another block on that route that stated it has gone, no longer states it or
  no longer shares the route. That holds even if a third block still states it. It needs a new
  approval, as does a draft or a paused one that loses an offer. None is barred.

## Signing in
When a visitor's id changes, as from a cookie to an account, send the old one as `previous`. The new
id takes over its variant of each running or paused experiment, whatever their attributes are now, and
keeps its own wherever it has already joined. It then joins others as usual, except any that's kept
apart from a running or paused experiment that `previous` is in.

**Send `previous` on every call.** A call without it knows only the new id's own experiments, and may
join a rival of the old id's (see Limits). One that has nothing to carry over or join saves nothing.

The old id keeps its variants, and still works. In an experiment that was carried over, the two are one
visitor, who converts once for each goal under either id. A `previous` that's unknown on this site,
null or the same as `visitor` is ignored. Each id has 1 to 200 bytes.

## Results
If a plan has goals, a visitor is counted under their variant when their joining is saved. A report
counts in each experiment that lists its goal and that the visitor's saved variants would show them at
that moment, and only once for each goal. If it would count but there's no room to save it, it gets
507 and counts nowhere. Sending it again is always safe.

    {"final": false, "variants": [
      {"name": "control", "visitors": 1000, "goals": {"signup": {"converted": 50, "rate": 0.0500}}},
      {"name": "free", "visitors": 1000, "goals": {"signup":
        {"converted": 90, "rate": 0.0900, "lift": 0.8000, "verdict": "better"}}}]}

Variants are in the plan's order, and the first is the baseline. `rate` is converted ÷ visitors, and
`lift` is the rate ÷ the baseline's rate, less 1. Each has four places, and is left out where it would
divide by zero. `final` is true once the experiment has ended or been promoted.

For a `verdict`, take the variant and the baseline, with n and m visitors, and let p be the rate of
the two together.
- It's `too_early` if either has no visitors, or if any of np, mp, n(1−p) and m(1−p) is under 10.
- Otherwise z is its rate less the baseline's, divided by √(p(1−p)(1/n + 1/m)). It's `better` at 3 or
  more, `worse` at −3 or less, and else `unclear`.

**A verdict can be false.** The bar is 3 because marketers look daily: 30 looks at two equal variants
gave a false verdict in 3% of tests, against 30% with the usual 1.96. That's for one variant and one
goal. **More variants and more goals raise the risk,** since each is another chance. A verdict never
causes or blocks a promotion.

## Routes
Send a bearer token from `/join` or `/login`. A site's owner can do whatever a marketer can. S is
`/sites/:site`, and E is `S/experiments/:id`. A refusal is `{"error": CODE, "message": TEXT}`.

| Route | Who | Body, and what it does |
|-|-|-|
| `POST /join`, `/login` | anyone | `{name, password}`. A new name can't have an `@`. `POST /logout` ends the session |
| `POST /sites`, `GET /sites` | a member | `{name}`. Its maker owns it |
| `GET S/people` | its people | |
| `PUT`, `DELETE S/people/:name` | owner | `{role}`, which is `marketer` or `client` |
| `POST`, `GET S/keys`, `DELETE S/keys/:id` | owner | `{label}`. The key is shown once |
| `GET S/pages` | its people | |
| `PUT S/pages` | marketer | `{revision, pages}`, with the revision last read. Says what it `paused` |
| `GET S/experiments`, `E` | its people | `E` has the plan, the status and what it `excludes` |
| `POST S/experiments`, `PUT E` | marketer | A plan. Only a draft can be revised |
| `DELETE E` | marketer | For a draft, or one that has ended |
| `GET E/collisions` | its people | Each clash, and whether the experiments `must_exclude` each other |
| `GET S/incompatibilities` | its people | |
| `POST S/incompatibilities`, `DELETE …/:id` | marketer | `{experiment, variant, other_experiment, other_variant, reason}` |
| `GET E/preview` | its people | Each variant's look, and a `fingerprint` |
| `POST E/approve` | client | `{fingerprint}` |
| `POST E/launch` | marketer | `{exclude}`, accepting the proposal. It also resumes |
| `POST E/pause`, `E/end` | marketer | |
| `POST E/promote` | marketer | `{variant}` becomes permanent. Says what it `paused` |
| `GET E/results` | its people | Each variant's visitors, and how it did on each goal. 409 `no_goals` if the plan has none |
| `POST /editions` | a site's key | `{visitor, previous, attributes}`. Returns their `variants` and all of their `pages` |
| `POST /conversions` | a site's key | `{visitor, goal}`. Gets 204 whether or not it counted |

The lists of sites and experiments come 100 at a time: pass a reply's `next` as `?from=`.

## Limits
A site can have 100 pages, 2,000 blocks, 2,000 offers stated or required (8 in a block) and 500 KB of
pages. It can have 1,000 experiments, of which 40 haven't ended, 500 incompatibilities, 200 people,
100 keys and 10 million visitors in experiments. A plan has 2 to 8 variants, 100 edits, 20 conditions
of 300 values each, 5 goals and 64 KiB as it's sent. A member can own 100 sites.

- **The 500 KB is 500,000 bytes of `pages` as `GET` returns them:** in UTF-8, without whitespace, and
  with each `fields`, `offers` and `links` filled in. So it can be more than was sent. Past it, a save
  gets 409 with the size that was counted. The request can have 2 MB, which is enough to escape every
  character outside ASCII, and a larger one gets 413.
- **A visitor who can't be saved,** at the site's limit or on a full disk, still gets 200. They get
  the variants already saved for them, or else the permanent pages. They may join on a later visit,
  and aren't counted until they do. Nothing is carried over to them either, until a call that has room
  sends `previous`. An old id and a new one each count toward the site's limit.
- **Two ids that each joined an experiment by themselves stay two visitors in it,** each with its own
  variant and conversions. That includes an experiment that both join after signing in.
- **Two ids that are in experiments which exclude each other each keep their own.** If the old id's
  gives way to the new id's, it's carried over and withheld. Otherwise it isn't carried over until a
  call sends `previous` after the new id's has ended. So incompatible variants are kept from each id,
  and a person who has two can still see both.
- **Only a call with `previous` is kept from the rivals of that id's experiments.** If one of those
  wasn't carried over, a call without `previous` may still join its rival, and the new id then stays
  in it. So a person can go from "Try it free" to a page with no button.
- **A winner only bars the plans that are there when it wins.** One that's written or revised later is
  judged only against the pages as they stand, so it can remove the button for a trial that a winning
  headline only states. To keep the button for good, have the headline require its offer too.
  Promotions from before bars were added bar nothing.
- **Incompatible variants are kept from a visitor while both experiments are under way.** Once one has
  ended, its visitors can join the other.
- **Pages that are only linked from a third share no route,** so a clash between their offers has to
  be recorded by hand.
- **A visitor who is in two experiments when they come to exclude each other loses one.** They keep
  the one that was running then, or if both were, the one that had run longer since its last launch.
- **A paused variant that doesn't fit the pages isn't compared until it fits again.** A rival can
  launch meanwhile and take its visitors, and a winner doesn't bar it unless the win makes it fit.
- **A name can't be an email address,** since the service can't check whose it is. `/join` refuses any
  name with an `@`, by 400 `bad_name`. A member who already has an address as their name keeps their
  account and sites. Adding them to a site gets 404, which says to sign up under a name without an `@`.
- **Everyone who can sign up is trusted,** so whoever runs the service has to keep strangers from
  `/join`. All sites share one store. One member's drafts can fill its memory, and saving pages on the
  costliest site holds up all other writes for about half a second.

## What's checked
A visitor here is one id, so a person who has two can still see incompatible variants (see Limits).
A variant is only compared with others while it fits the pages.

### Proved for every route
These hold of the saved data after every write, including those of routes that are added later.
- Two running or paused experiments exclude each other if a record names them or their variants clash
  on the saved pages. Whatever runs applies to those pages, and isn't recorded as incompatible with a
  winner. So **no edition has two variants that were recorded or detected as incompatible.**
- Nothing launches without a current client's approval of its preview as it is then. What's proved is
  that no launch skips that check. The check itself, and making the preview, are only tested.
- A visitor's saved variant stays the same until its experiment ends.
- Only a site's owner changes its people, and no role can both launch and approve. Only its owner and
  marketers change its pages, records and experiments, apart from approvals. There, what's proved is
  that no write skips the check of roles. That it lets the right roles through is only tested.
- An experiment's counts only change while it's running, and are only removed once it's deleted. So
  **an ended experiment's counts never change.** That it can't run again is checked on every write.

The first of these, and the one about people, are proved for data that began empty and was only
written by routes that pass the proof. Nothing looks for older rows that break them.

### Proved of the functions that decide
The code around these functions is only tested: that it gives them the right values, such as a plan's
audience and edits, and that it sends and saves their answers. So it's only tested that a visit saves
all that the visitor should join or take over. One who can't be saved gains nothing (see Limits).
- **Clashes.** Two variants always clash if they write the same thing, if blocks that they edit state
  different terms on one route, or if one withdraws an offer that a block edited by the other states
  or requires there. The collisions that are reported are exactly the experiments that clash or are
  recorded. Working out what an edit writes, what it does to a block's offers and which pages share a
  route is only tested. So is the requirement that a variant takes on by withdrawing an offer, and
  that harmless variants don't clash.
- **Launches.** A launch is accepted exactly if its variants apply, no winner bars it and the proposed
  exclusions are accepted, leaving its approval aside. It keeps its earlier exclusions, adds just
  those that were accepted or that it collides with, and changes no other experiment. A visitor who
  comes back afterward gets every variant that their last edition had.
- **Winners and new pages.** The pages become the winner's, and its experiment ends. Another is paused
  exactly if it's incompatible with the winner or its edits no longer apply. Saving pages pauses just
  the second kind and those that lose an offer, and takes the approval of any open experiment that
  loses one. Judging whether one variant's edits fit the pages, and whether what they overwrite has
  changed, is only tested. So is listing the offers that the pages and a variant's edits state, and
  which pages share a route.
- **Bars.** A winner bars exactly the other open experiments that contradict it, and new pages lift no
  bar. A barred experiment is never launched or promoted. Two variants always contradict each other
  if one withdraws an offer that a different block, edited by the other, states or requires on that
  route. That harmless ones don't, and what the refusal says, is only tested.
- **Which experiment gives way.** Of two that exclude each other, one gives way: it's withheld from a
  visitor who is in both. If a record, new pages or a winner set them apart, a paused one gives way to
  a running one. If both are running, it's the one that was launched or resumed later. None of those
  changes which gives way in an older pair. One that's being launched or resumed gives way to each
  that it comes to exclude.
- **Editions.** An edition has the visitor's variant of each running experiment, unless that gives
  way to another that they're in. Its pages are the permanent ones with just those variants' edits
  made. Once two experiments exclude each other, a visitor who is shown one never gets the other
  until the first ends, whatever is paused or resumed. That rests on the exclusion lasting, which is
  checked on every write. What a single edit does is only tested.
- **Audiences.** Apart from what's carried over, a visitor only joins running experiments whose
  conditions they meet, and joins each of those unless it's kept apart from one of theirs, or from a
  running or paused one that `previous` is in. Two audiences that could share a visitor are always
  reported as overlapping. That the others aren't is only tested.
- **Signing in.** The new id takes over the old id's variant of each running or paused experiment,
  unless it's already in that experiment, or in one that gives way to it. So an id that has no variants
  gets every one in the old id's edition, and no id loses one from its own. A visit changes no page,
  experiment or other id's variants, so **it never changes the old id's edition.** A visit that gains
  no variant changes no saved data. Apart from what's carried over, **a call with `previous` never
  joins a rival of a running or paused experiment that `previous` is in.**
- **Counting.** A visit adds one visitor under each variant that it saves, if that plan has goals and
  the variant wasn't carried over, and changes no other count. A report adds one conversion under the
  visitor's variant, in just those experiments that list its goal, that their edition has and where
  they haven't yet converted for it. A repeat doesn't count there again, even under another id that
  shares the variant. That rests on remembering the conversion and which ids share it, which is checked
  on every write. A report that counts nowhere changes nothing. No report changes a page, an experiment
  or a visitor's variant, so **it changes no edition.**
- **Rates and verdicts.** From a variant's counts and the baseline's, the rate and the lift are right
  to four places, and are left out exactly where they would divide by zero. The verdict follows the
  formula above with its fractions multiplied out, and equal rates never get `better` or `worse`. That
  it was multiplied out correctly is only tested, and so is putting the right counts in the results.

The proofs are about calls that return, so they don't rule out a panic, and they take the store's
library at its word.

### Checked on every write
An approval is a client's own and is of that plan, a launched plan never changes, an ending is
final, an exclusion lasts until one of its experiments ends, and an ending starts a sweep of the
site's visitors. A barred experiment is never running, so no edition has it, and its bar lasts
unless it's a draft that's revised. A conversion is remembered until its experiment ends, and so is
the id that first joined a variant which was carried over. A count never falls, and rises by no more
than the visitors who join or convert in that write, leaving out what's carried over. A deleted
experiment leaves no results. The rules above about launching, visitors, roles and an ended
experiment's counts are checked on every write too.

### Only tested
- Clashes, contradictions, lost offers, routes and whether edits fit, against plain versions on random
  sites. Those make their edits with the real code, which is tested by examples.
- That variants which don't clash all apply together and leave the offers sound.
- The whole server against a plain version, through random drafts, approvals, launches, records,
  winners, sign-ins, conversions, results, power cuts and full disks.
- What each role may do, and that an approval lapses when its preview or its client changes.
- That a null or long attribute counts as a missing one.
- That every name which `/join` accepts can be added to a site.
- That the limit on bytes is on the pages as `GET` returns them, whether or not they're sent escaped.
- That sites can't see each other, and that a key only fetches editions and reports conversions, and
  learns nothing of drafts.
- That a sweep forgets every visitor whose experiments have ended, and which goals they reached, even
  if their variants were carried over to an id that's kept.
- That a visit or a report that changes nothing writes nothing to the disk, with or without `previous`.
- That a plan without goals has the fingerprint that it had before there were goals.
- That a visitor who can't be saved gets the edition that they already have. Only the part at the
  site's limit, that they aren't refused, is proved.
- That pausing, ending and the sweep work on a full disk, and while memory is short.
- The split by weight; races, crashes and a failing disk; paging; and the limits on what a site has.
  The one on visitors is tested with 2 in place of 10 million. The largest pages and plans go through
  the built server, and so do sites whose bulk is all in one place.
