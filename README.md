# Borehole Access by Area

This program is an HTTP service that shares a city's borehole records with engineering contractors.
A borehole's record describes the soil beneath one point on the map.

The people who run it, called *stewards*, keep the records, and grant each contractor areas until a
date. They can later trim a grant, or withdraw a patch of ground. A contractor gets full records
inside their areas, and only district summaries elsewhere. Before any boundary changes, the steward
is shown which boreholes each contractor would gain or lose.

Start with [the example](#grant-an-area-and-search-it), and read
[the warnings](#warnings) before you use real data. SPEC.md has the brief, and NOTES.md has the
rules.

## Grant an area and search it

You need `stet`, `curl` and `python3`. Build the server and start it. This makes the head steward's
account, and listens on 127.0.0.1:8080.

```sh
stet build
STEWARD_NAME=head STEWARD_PASSWORD='a long password' tmp/main
```

`HOST` and `PORT` change the address, `HOSTS` lists the names that it answers to, and `DATA` is its
folder. That's `data` by default, and the example expects it to be new.

**1. Set up the survey.** In another shell, log in, draw a district, and add two boreholes and a
contractor.

```sh
api() { curl -s -w '\n' -X "$2" "127.0.0.1:8080$3" -H "Authorization: Bearer $1" --json "$4"; }
field() { python3 -c "import json, sys; print(json.load(sys.stdin)['$1'])"; }
log_in() { curl -s 127.0.0.1:8080/login --json "$1" | field token; }

STEWARD=$(log_in '{"name": "head", "password": "a long password"}')
api $STEWARD PUT /districts/fatih '{"name": "Fatih", "boundary": [[0,0],[900,0],[900,900],[0,900]]}'
api $STEWARD POST /boreholes '{"boreholes": [
  {"id": "F-1", "district": "fatih", "position": {"x": 50, "y": 50}, "drilled_on": "2026-05-04",
   "groundwater_cm": 420, "layers": [{"soil": "fill", "bottom_cm": 150},
                                     {"soil": "clay", "bottom_cm": 1200, "description": "stiff"}]},
  {"id": "F-2", "district": "fatih", "position": {"x": 51, "y": 50}, "drilled_on": "2026-05-05",
   "layers": [{"soil": "sand", "bottom_cm": 800}]}]}'
LOGIN='{"name": "acme", "password": "another password"}'
ACME=$(api $STEWARD POST /contractors "$LOGIN" | field id)
```
```json
{"added":2}
```

**2. Preview a grant, and approve it** by sending back the preview's fingerprint. The area is a
triangle. F-1 is on its slanted edge, which counts as inside, and F-2 is just outside.

```sh
CHANGE='"change": {"type": "grant", "id": "metro-7", "contractor": "'$ACME'",
  "area": [[0,0],[100,0],[0,100]], "expires_at": "2040-01-01T00:00:00Z"}'
PREVIEW=$(api $STEWARD POST /changes/preview "{$CHANGE}")
echo "$PREVIEW"
api $STEWARD POST /changes "{$CHANGE, \"fingerprint\": \"$(echo "$PREVIEW" | field fingerprint)\"}"
```
```json
{"contractors":[{"contractor":"…","name":"acme",
   "gains":[{"borehole":"F-1","downloaded":false,"located":false}],
   "losses":[],"losses_at_expiry":[]}],
 "fingerprint":"…"}
```

Each reply is one line, which is wrapped here, and `…` stands for a value that differs each time.
An approval that works has an empty reply.

**3. Look along a route, as the contractor.** A look shows where the licensed boreholes are, and
downloads nothing. F-2 is only counted in the district's summary.

```sh
FIRM=$(log_in "$LOGIN")
api $FIRM POST /look '{"corridor": {"line": [[0,0],[60,55],[200,55]], "within": 10}, "min_depth_cm": 500}'
```
```json
{"boreholes":[{"id":"F-1","district":"fatih","position":{"x":50,"y":50},
   "drilled_on":"2026-05-04","depth_cm":1200,"downloaded":false}],
 "next":null,
 "districts":[{"id":"fatih","name":"Fatih","boreholes":2,"mean_depth_m":10,"main_soil":"clay"}]}
```

**4. Search.** A search returns full records, and every full record that's sent counts as
downloaded.

```sh
api $FIRM POST /search '{"window": {"min_x": 0, "min_y": 0, "max_x": 99, "max_y": 99}}'
```
```json
{"boreholes":[{"id":"F-1","district":"fatih","position":{"x":50,"y":50},
   "drilled_on":"2026-05-04","groundwater_cm":420,
   "layers":[{"soil":"fill","bottom_cm":150},{"soil":"clay","bottom_cm":1200,"description":"stiff"}]}],
 "next":null,
 "districts":[{"id":"fatih","name":"Fatih","boreholes":2,"mean_depth_m":10,"main_soil":"clay"}]}
```

**5. Preview a revocation.** The steward sees that Acme would lose F-1, and already has its record.

```sh
api $STEWARD POST /changes/preview '{"change": {"type": "revoke", "grant": "metro-7"}}'
```
```json
{"contractors":[{"contractor":"…","name":"acme","gains":[],
   "losses":[{"borehole":"F-1","downloaded":true,"located":true}],"losses_at_expiry":[]}],
 "fingerprint":"…"}
```

## Warnings

- **Back up the data before an upgrade,** since an older build may not read it afterward. Stop the
  server, and copy its folder.
- **Stop the server before you move or replace that folder,** or what it saves meanwhile can be
  lost.
- **No password can be reset,** so one that's forgotten loses its account. The head steward can't be
  disabled.
- **Hide a borehole by a patch, and not by a tight trim.** Contractors see their own grants and
  trims, and never see a patch.
- **A large change can't be made during an import.** It gets `stale_preview` if the survey or a
  boundary changes, or any grant expires, while it's being checked.
- **A preview's marks can be out of date.** A later download or look doesn't cancel it, and an
  unused approval never expires by age. The marks record what was sent, and not what a contractor
  could work out from filters or paging.

### Pinned boreholes

A summary counts hidden boreholes, so it would give away one that had nowhere else to be. A borehole
is *pinned* for a contractor, disabled or not, when it's outside their unexpired grants and has no
alternative. An alternative is another grid point in its district and outside those grants, which
is either one of its eight neighbors or a corner of the district. Trims count, and patches don't.

A grant, a renewal, the preview of either, a batch, a correction or a redraw gets 409 `would_reveal`
if it would pin a borehole that isn't already pinned there for that contractor. In a redraw, the
alternative must also be in the old outline, and the redraw must also pass for an imagined
contractor with no grants. Taking ground away and restoring a patch are never refused for this.

**So a contractor may still work out where a hidden borehole is.** If their grants cover all of a
district but one point, its summary tells them whether there's a borehole there. A borehole can be
placed after ground is taken away or expires, or by combining successive grants, corrections or
redraws. So can one whose only alternative is a point where the service would have refused a
borehole.

## What's proved, and what's only tested

`stet prove` proves these for every input:
- **Shapes are exact.** A polygon has the corners that were sent, and holds every grid point on its
  edges. A corridor holds just the points within its width. The arithmetic on edges never overflows.
- **A license is exact.** It covers just the points that are in an unexpired grant and all of that
  grant's trims, and in no patch that's withdrawn from its contractor.
- **A contractor gets just what they're licensed for.** A page of a search or a look finds exactly
  the next licensed boreholes that match, once each and in order, and sends those that still do. A
  selection sends exactly its licensed ids' records. Just what's sent is saved as downloaded or
  located, and a download keeps its first time.
- **Hidden positions don't show.** Searches, looks, downloads and a contractor's own list give the
  same answers wherever in their districts the unlicensed boreholes are.
- **A contractor's own list is theirs.** Each entry is one of their downloads, and has the current
  position just when it's still licensed.
- **A preview is exact.** It lists just what each contractor would gain, lose and lose sooner, and
  marks just what they've downloaded or located.
- **A change does what was approved.** It's made only if a new preview gives the steward's
  fingerprint. It then has the effect that the table of changes gives, and takes nothing unlisted,
  at once or later. It's refused only for its id, outline, expiry or contractor, for pinning or for
  a stale preview, and then changes nothing. If nothing has happened since a preview, its
  fingerprint is accepted.
- **An approval ends** when its change is made, or its grant or patch is removed. A change is also
  refused if a grant, a patch or a borehole's position changes, or a grant expires, during its
  check.
- **Pinning is found just as "Pinned boreholes" says.** Of the six changes, only a trim or a
  revocation can newly pin a borehole at once. Any expiry can pin one later.
- **On every route,** only stewards add contractors, or change districts, boreholes and boundaries.
  A download or a look is saved only for a licensed caller. No download, look, contractor or
  borehole is ever removed, and no change is forgotten.

The proofs take the store's word for how its tables work, and suppose that no request runs out of
time or memory. Neither they nor any test says whether a reply's timing gives a position away. That
a grant is made only to a contractor, which the proofs rely on, is checked at every save. The
compiler checks that reading a list of downloads saves nothing.

These are only tested, many of them against a plain model and in races:
- Each route passes the proved code the real caller, shape, filters and time, and sends its answer.
- A polygon's interior is found rightly, and each borehole is inside its district.
- The summaries have the right districts and figures.
- The right outlines, searches and selections are refused, and only the right people can call each
  route, make a steward or disable an account.
- A fingerprint fits only its own change and lists, and so works only once, which also rests on
  SHA-256. It outlasts a change to another grant or patch, and a retry changes nothing.
- A patch holds against a later grant, and a redraw during a change's check stops that change.
- A check for pinning still holds when its edit is saved, a redraw is saved only if its check
  passed, and `would_reveal` names the right contractors.
- The pages of a list of downloads have each of them once, in order.
- What was saved survives a crash or a failing disk.
- In a whole city, a preview and a redraw are prompt, and a redraw is made while others add
  boreholes and search.

`stet test --scripts` runs the tests, except for that last point's, which take minutes. After
`stet build`, run each of slow/routes.stet and slow/busy_redraw.stet like this:

    PROGRAM=$PWD/tmp/main DATA=$(mktemp -d) PORT=8099 URL=http://127.0.0.1:8099 stet run slow/routes.stet

## Routes

Bodies are JSON. A refusal is `{"error": code, "message": text}`, with the `field` if one's at
fault. The lists of boreholes and downloads take `?limit=`, and `?from=` with the last page's
`next`.

| Anyone with an account | |
|-|-|
| `POST /login`, `POST /logout` | Logging in takes `name` and `password`, and returns a bearer `token` |
| `POST /password` | Takes `old_password` and `new_password` |
| `GET /districts`, `GET /me/grants` | Lists every district, or the caller's own grants |
| `POST /search`, `POST /look` | Takes one shape, and optionally filters, `limit` and `after`, which is the last page's `next` |
| `POST /downloads` | Takes a selection of `ids`. Returns the licensed `boreholes`, and the other ids as `unavailable` |
| `POST /boreholes/:id/download` | Returns one licensed record, or 404 |
| `GET /me/downloads` | Lists each `borehole` that the caller has downloaded, with `first_at`, `still_licensed` and its current `position`, which is null while it isn't licensed |

| Stewards | |
|-|-|
| `POST /contractors`, `POST /stewards` | Makes an account from `name` and `password` |
| `GET /accounts`, `PUT /accounts/:id/disabled` | The second takes `{"disabled": true}` or `false` |
| `PUT /districts/:id` | Draws or redraws a district |
| `POST /boreholes`, `PUT /boreholes/:id` | Adds a batch, all or none, or corrects one record, which is sent without its `id` |
| `GET /boreholes`, `GET /boreholes/:id` | Returns any record |
| `POST /changes/preview`, `POST /changes` | Previews a `change`, or makes it with its `fingerprint` |
| `GET /contractors/:id/grants`, `GET /patches` | Shows the boundaries as they stand |
| `GET /contractors/:id/downloads` | Lists what they've downloaded, without the positions |

### Searches

| Shape or filter | What it finds |
|-|-|
| `window` | The upright rectangle from `min_x` and `min_y` to `max_x` and `max_y` |
| `area` | A polygon, which is accepted or refused like a grant's |
| `corridor` | Every point at most `within` from its `line`. The line isn't closed, and may repeat points or cross itself. Ends and bends are round, so one point gives a circle |
| `min_depth_cm` | Boreholes whose last layer ends at least that deep |
| `soils` | Boreholes with a layer of one of these: `fill`, `topsoil`, `peat`, `clay`, `silt`, `sand`, `gravel` or `rock`. The list can't be empty |
| `drilled_since` | Boreholes that were drilled on or after that date |

A shape includes its boundary. A borehole has to pass every filter, and the summaries stay whole.
Boreholes come in the order of their ids. A bad polygon gets 400 `bad_polygon`, and no shape, two
shapes or any other bad value gets 400 `bad_request`. A repeated search, look or download is judged
afresh, even with the same `Idempotency-Key` header.

### Changes

| `type` | Its fields | What it does |
|-|-|-|
| `grant` | `id`, `contractor`, `area`, `expires_at` | Licenses an area until that moment |
| `trim` | `grant`, `keep` | Keeps only the part of the grant that's inside `keep` |
| `set_expiry` | `grant`, `expires_at` | Shortens or renews a grant, even an expired one |
| `revoke` | `grant` | Removes a grant |
| `withdraw` | `id`, `area`, optionally `contractor` | Excludes a patch for that contractor, or for all |
| `restore` | `patch` | Removes a patch |

A preview's `gains` and `losses` compare access at that moment. `losses_at_expiry` has the boreholes
that a contractor would keep for now, but lose sooner. They hold each until the latest expiry among
their grants that cover it. A borehole is `located` once it's been sent to them, in a look or in
full.

An approval gets 409 `stale_preview` if any list's boreholes now differ, or if the change has been
made since, even before a restart. A new preview then gives one that works. Once a grant is revoked,
its approvals get `unknown_grant`, or `stale_preview` if a later grant has its id. A change that's
repeated with the same `Idempotency-Key` gets its first reply, and changes nothing.

## Limits

| What | Its limit |
|-|-|
| A coordinate | A whole number within ±1,000,000,000 |
| A polygon | 3 to 1,000 corners |
| A corridor | 1 to 1,000 points, and a `within` of 0 to 1,000,000 |
| A record | 200 layers, down to 20 km, each with 500 bytes of description |
| A batch | 1,000 records, and 2 s of CPU time |
| A body | 4 MiB for boreholes, and otherwise 64 KiB, so send a long outline without indentation |
| A search or a look | 200 boreholes in a page, and 10 s of CPU time |
| A selection | 1 to 200 ids |
| A list's page | 500 boreholes, or 1,000 downloads |
| A preview or a change | 5 minutes and 4 GiB |
| A redraw | 5 minutes and 1 GiB |

### Speed

These times are for 100,000 boreholes and 100 contractors, on four cores. Each circle and each
winding route has 1,000 corners, and spans the city.

| Each contractor holds | Previewing a city-wide patch | Redrawing the city | A full batch |
|-|-|-|-|
| One square | 8 s | 0.5 s | 0.02 s |
| One circle, as do the district and the patch | 10 s | 1 s | 0.03 s |
| Eight routes | 10 to 13 s | 8 to 15 s | 0.1 s |

- All three grow with the number of boreholes times the number of grants and trims whose bounding
  rectangles hold them. Corners count for little, unless many long edges pass close to the same
  boreholes. One star of 500 spikes costs about as much as ten routes.
- A preview also grows with its lists, which took 3 GB for every borehole and contractor with the
  longest ids. Making the change takes as long again.
- **Thousands of patches slow a city-wide preview to minutes.** With 500 small ones, the first row's
  preview took 23 s.
- A redraw also checks what's added while it runs, and others wait only for the last of that. Among
  the routes it took 25 to 40 s while 100,000 more boreholes were imported, and no search waited 1
  s.
- A search scans the boreholes, which took up to 35 ms, or 0.4 s along a 1,000-point corridor.
