# Borehole Access by Area

An HTTP service that licenses soil survey records by map polygon. Stewards keep the boreholes, and
grant areas to contractors until a date. A contractor's search returns full records inside their
areas, and only district summaries elsewhere. They can also look first, and download just what they
choose. Before a boundary changes, the steward is given the boreholes that each contractor would
gain or lose, with those already downloaded or located marked.

SPEC.md has the brief, and NOTES.md has the rules.

## Running it

    stet build
    STEWARD_NAME=head STEWARD_PASSWORD='a long password' tmp/main

That makes the head steward's account, and listens on 127.0.0.1:8080. `HOST` and `PORT` change the
address, `HOSTS` lists the names that it answers to, and `DATA` is its folder (`data` by default).
**Stop the server before you move or replace that folder,** or what it saves meanwhile can be lost.

In another shell, draw a district, and add two boreholes and a contractor:

    api() { curl -s -X "$2" "127.0.0.1:8080$3" -H "Authorization: Bearer $1" --json "$4"; }
    field() { python3 -c "import json, sys; print(json.load(sys.stdin)['$1'])"; }
    log_in() { curl -s 127.0.0.1:8080/login --json "$1" | field token; }

    STEWARD=$(log_in '{"name": "head", "password": "a long password"}')
    api $STEWARD PUT /districts/fatih '{"name": "Fatih", "boundary": [[0,0],[900,0],[900,900],[0,900]]}'
    api $STEWARD POST /boreholes '{"boreholes": [
      {"id": "F-1", "district": "fatih", "position": {"x": 50, "y": 50}, "drilled_on": "2026-05-04",
       "groundwater_cm": 420, "layers": [{"soil": "fill", "bottom_cm": 150},
                                         {"soil": "clay", "bottom_cm": 1200, "description": "stiff"}]},
      {"id": "F-2", "district": "fatih", "position": {"x": 51, "y": 50}, "drilled_on": "2026-05-05",
       "layers": [{"soil": "sand", "bottom_cm": 800}]}]}'
    LOGIN='{"name": "acme", "password": "another password"}'
    ACME=$(api $STEWARD POST /contractors "$LOGIN" | field id)

Preview a grant, and then make it by sending back the preview's fingerprint:

    CHANGE='"change": {"type": "grant", "id": "metro-7", "contractor": "'$ACME'",
      "area": [[0,0],[100,0],[0,100]], "expires_at": "2040-01-01T00:00:00Z"}'
    SEEN=$(api $STEWARD POST /changes/preview "{$CHANGE}" | field fingerprint)
    api $STEWARD POST /changes "{$CHANGE, \"fingerprint\": \"$SEEN\"}"

The contractor looks along a route, which downloads nothing. F-1 is on the grant's slanted edge, so
they see where it is and how deep it goes. F-2 is only in Fatih's summary. They then download F-1:

    FIRM=$(log_in "$LOGIN")
    api $FIRM POST /look '{"corridor": {"line": [[0,0],[60,55],[200,55]], "within": 10}, "min_depth_cm": 500}'
    api $FIRM POST /downloads '{"ids": ["F-1"]}'

A search does both at once. A preview of a revocation lists F-1 as a loss that's already downloaded:

    api $FIRM POST /search '{"window": {"min_x": 0, "min_y": 0, "max_x": 99, "max_y": 99}}'
    api $STEWARD POST /changes/preview '{"change": {"type": "revoke", "grant": "metro-7"}}'

## Routes

Bodies are JSON. A refusal is `{"error": code, "message": text}`, with the `field` if one's at fault.

| Anyone with an account | |
|-|-|
| `POST /login`, `POST /logout` | Logging in takes `name` and `password`, and returns a bearer `token` |
| `POST /password` | Takes `old_password` and `new_password` |
| `GET /districts` | Every district's name and boundary |
| `GET /me/grants` | The caller's own grants |
| `GET /me/downloads` | Each borehole that the caller has ever downloaded, in id order: its `borehole`, `first_at`, `still_licensed`, and the `position` where the survey has it now. That's null while it isn't licensed |
| `POST /search` | Takes one shape, and optionally filters, `limit` and `after`. Returns the licensed `boreholes` that match, summaries of the shape's `districts`, and `next`, which is the following page's `after` |
| `POST /look` | The same, but it isn't a download. Each borehole has only `id`, `district`, `position`, `drilled_on`, `depth_cm` and whether the caller has `downloaded` it |
| `POST /downloads` | Takes 1 to 200 `ids`. Returns the licensed `boreholes` among them, and the other ids as `unavailable`, both in id order and without repeats |
| `POST /boreholes/:id/download` | One licensed record, or 404 |

| A search's shape | What it holds, boundary included |
|-|-|
| `window` | The upright rectangle from `min_x` and `min_y` to `max_x` and `max_y` |
| `area` | A polygon, which is accepted or refused like a grant's |
| `corridor` | Every point that's at most `within` from its `line`, with no rounding. The line isn't closed, and may repeat points or cross itself. Ends and bends are round, and one point gives a circle |

| A search's filter | A borehole passes if |
|-|-|
| `min_depth_cm` | Its last layer ends at least that deep |
| `soils` | Some layer is one of them. The list can't be empty |
| `drilled_since` | It was drilled on or after that date |

A borehole has to pass every filter that's given, and summaries stay whole. A bad polygon gets 400
`bad_polygon`. No shape, two shapes or any other bad value gets 400 `bad_request`. A search, a look
or a download that's repeated is judged afresh, even with the same `Idempotency-Key`.

| Stewards | |
|-|-|
| `POST /contractors`, `POST /stewards` | Makes an account from `name` and `password` |
| `GET /accounts`, `PUT /accounts/:id/disabled` | The second takes `{"disabled": true}` or `false` |
| `PUT /districts/:id` | Draws or redraws a district |
| `POST /boreholes`, `PUT /boreholes/:id` | Adds a batch, all or none, or corrects one (sent without its `id`) |
| `GET /boreholes`, `GET /boreholes/:id` | Any record |
| `POST /changes/preview` | Takes a `change`. Returns each contractor's `gains`, `losses` and `losses_at_expiry`, and a `fingerprint` |
| `POST /changes` | Takes the `change` and its `fingerprint`. It's refused with 409 `stale_preview` if any list's boreholes now differ, or if the change has been made or its grant revoked since that preview |
| `GET /contractors/:id/grants`, `GET /patches` | The boundaries as they stand |
| `GET /contractors/:id/downloads` | What they've been sent, when, and whether it's still licensed |

No password can be reset, so one that's forgotten loses its account. The head steward can't be
disabled.

The lists of boreholes and downloads take `?limit=`, and `?from=` with the last page's `next`. A page
has up to 1,000 downloads. Reading a contractor's own list isn't a download or a look.

| A change's `type` | Its fields | What it does |
|-|-|-|
| `grant` | `id`, `contractor`, `area`, `expires_at` | Licenses an area until that moment |
| `trim` | `grant`, `keep` | Keeps only the part of the grant that's inside `keep` |
| `set_expiry` | `grant`, `expires_at` | Shortens or renews a grant, even an expired one |
| `revoke` | `grant` | Removes a grant |
| `withdraw` | `id`, `area`, optionally `contractor` | Excludes a patch for that contractor, or for all |
| `restore` | `patch` | Removes a patch |

Each entry in a preview's lists has its `borehole`, and whether that contractor has `downloaded` and
`located` it. It's located, for good, once it's been sent to them in a look or in full.

A contractor holds a licensed borehole until the latest expiry among their grants that cover it,
trims included. For every type of change, `losses_at_expiry` has the boreholes that they're licensed
for both before and just after it, and would hold until an earlier moment than before.

**An approval works once.** After a change is made, every fingerprint issued for it until then gets
`stale_preview`, even after a restart, and a new preview gives one that works. A change to a
different grant or patch doesn't spoil an approval whose lists are right. A change that's repeated
with the same `Idempotency-Key` header gets its first reply, and changes nothing.

**An approval ends with its grant.** Once a grant is revoked, its approvals get `unknown_grant`, and
then `stale_preview` if a later grant has its id, even an identical one.

A soil is `fill`, `topsoil`, `peat`, `clay`, `silt`, `sand`, `gravel` or `rock`.

**Sizes.** Coordinates are whole numbers within ±1,000,000,000, and a polygon has 3 to 1,000
corners. A record has up to 200 layers, each with up to 500 bytes of description, down to 20 km. A
batch has up to 1,000 records and 4 MiB, and a search's page has up to 200 records. A corridor's
line has 1 to 1,000 points, and its `within` is 0 to 1,000,000. A body is limited to 64 KiB, except
for boreholes, so send a long outline without indentation.

**Speed.** These times are for 100,000 boreholes and 100 contractors, on four cores. Each circle and
each winding route has 1,000 corners, and spans the city.

| Each contractor holds | Previewing a city-wide patch | Redrawing the city | A full batch |
|-|-|-|-|
| One square | 8 s | 0.5 s | 0.02 s |
| One circle, as do the district and the patch | 10 s | 1 s | 0.03 s |
| Eight routes | 10 s | 8 s | 0.1 s |

- All three grow with the number of boreholes times the number of grants and trims whose bounding
  rectangles hold them. Corners count for little, unless many long edges pass close to the same
  boreholes. One star of 500 spikes costs about as much as ten routes.
- A preview also grows with its lists, which took 3 GB for every borehole and contractor with the
  longest ids. Making the change takes as long again.
- **Thousands of patches slow a city-wide preview** to minutes, since each licensed borehole is
  tested against each patch. With 500 small ones, the first row's preview took 23 s.
- A redraw also checks what's added while it runs, and others wait only for the last of that. Among
  the routes it took 25 s while another 100,000 boreholes were imported, and no search waited 1 s.
- A search scans the boreholes, which took up to 35 ms, or 0.4 s along a 1,000-point corridor.

A preview or a change may take 5 minutes and 4 GiB, and a redraw 5 minutes and 1 GiB. A search or a
look may use 10 s of CPU time, and a batch 2 s.

## Pinned boreholes

A summary counts hidden boreholes, so it would place one that had nowhere else to be. A borehole is
*pinned* for a contractor, disabled or not, when it's outside their unexpired grants and has no
alternative. An alternative is another grid point that's in its district, outside those grants, and
either one of its eight neighbors or a corner of the district. Trims count here, and patches don't.

A grant, renewal, batch, correction or redraw gets 409 `would_reveal` if it would pin a borehole for
a contractor, unless it's already pinned there for them. So does the preview of such a grant or
renewal. In a redraw, the alternative must also be in the old outline, and the redraw must also pass
for an imagined contractor with no grants. Taking ground away and restoring a patch are never
refused for this.

**The limit:** a borehole can still be placed after ground is taken away or expires, or by combining
successive grants, corrections or redraws. So can one whose only alternative is a point where the
service would have refused a borehole. **Stewards should hide a borehole by a patch, and not by a
tight trim,** since contractors see their own trims, and never see a patch.

## What's checked

**Proved,** taking the store's word for how its tables work:
- *Polygons.* A polygon has the corners that were sent, and holds every grid point that lies exactly
  on one of its edges. The arithmetic on edges never overflows.
- *Corridors.* A corridor holds a point exactly when some place on the line that was sent is at most
  `within` from it. Working that out never overflows.
- *Licenses.* A license covers a point exactly when one of the contractor's unexpired grants holds
  it, with all of its trims, and no patch that's withdrawn from them does. No grant opens a point on
  a patch's boundary.
- *Changes.* Each of the six gives and takes exactly the access that the table above says, for the
  contractor that it says. That a patch also holds against a later grant is only tested. A change is
  refused only for its id, outline or expiry, an unknown contractor, a borehole that it would pin or
  a stale preview, and then changes nothing.
- *Searches.* A page finds exactly the next licensed boreholes that are in its shape and pass its
  filters, each once, and has a `next` just when there are more. Of those, it hands over the stored
  records that are still licensed and still match, saves each as downloaded, and saves no others. A
  download keeps its first time.
- *Looks.* Of a page, a look shows just the boreholes that a search would hand over, as they're
  stored, and says rightly which the caller has downloaded. It saves each as located, saves no
  others, and saves no download.
- *Selections.* A selection returns the stored records of exactly its licensed ids, and the rest as
  unavailable, once each and in order. It saves just those records as downloaded.
- *A contractor's own list.* Each entry is one of their own downloads, with its first time, and says
  rightly whether it's still licensed. If so, it has the borehole's current position, and if not, it
  has none. That the pages have every download, once, is only tested.
- *Hidden positions.* A contractor gets the same answers wherever in their districts the unlicensed
  boreholes are. That goes for every search, look, download and selection, with its `next` and
  summaries, and for their own list (src/privacy.stet).
- *Previews.* A preview lists exactly the boreholes that each contractor would gain and lose at that
  moment, once each and in order, and marks exactly those that they've downloaded and those that
  they've located. The same goes for what they'd keep, but lose sooner than they would have.
- *Approvals.* A change is made only if previewing it again gives the fingerprint that the steward
  sent. It then has exactly those gains and losses, whatever is saved or expires in between, and
  takes nothing at any later moment that wasn't listed. If nothing has happened since a preview, its
  fingerprint is accepted (src/preview_promise.stet).
- *Stale approvals.* Making a change uses up its approval, and removing a grant or a patch ends
  every approval for it. A change is also refused if, while it's being checked, a grant or patch
  changes, a grant expires, or a borehole is added or moved. That a redraw in that time stops it too
  is only tested.
- *Pinning.* A grant, a renewal, or a borehole that's added or corrected inside its district, is
  refused for pinning just when "Pinned boreholes" says. The check of a redraw finds just what that
  says too, even where it builds on an earlier check. Of the six changes, only a trim or a
  revocation can newly pin a borehole at once. Any expiry can pin one later, including one that was
  brought forward.
- *Every route.* Only stewards add contractors, or change districts, boreholes and boundaries. A
  download or a look is saved only for a licensed caller. No download, look, contractor or borehole
  is ever removed, and it's never forgotten that a change was made.

**Where the proofs stop:**
- **A contractor may still work out where a hidden borehole is, if it has nowhere else to be.** If
  their grants cover all of a district but one point, its summary's count tells them whether there's
  a borehole at that point. They can also rule out any point where the service would have refused
  one. So a borehole that isn't pinned can be placed, if its only alternative is such a point.
  "Pinned boreholes", above, gives the other ways.
- The marks record what was sent, and not what a contractor could work out about their licensed
  boreholes from filters or `next`.
- The proof about hidden positions says nothing of how long a reply takes, and nor does any test.
- Apart from the rules for every route, the proofs are of the functions that the handlers call. That
  a handler passes them the real caller, shape, filters and time, and sends what they return, is
  only tested.
- The proofs suppose that a request doesn't run out of time or memory (see Speed, above).
- That a fingerprint fits only its own change and lists, and works only once, rests on SHA-256 and
  on a test of what's hashed. It leaves out `downloaded` and `located`, so those may be out of date
  when the change is made. An unused one never expires by age.

**Checked at every save, but not proved:** a grant is made only to a contractor. The proof about
approvals relies on that.

**Checked by the compiler:** reading a list of downloads saves nothing.

**Only tested:**
- That counting a ray's crossings finds a polygon's interior (against Pick's theorem), and which
  outlines are refused.
- That the routes put the proved steps together rightly: against a plain model, in races between
  stewards and contractors, and by comparing a contractor's replies with hidden boreholes in two
  different places.
- That a redraw is saved only if its check passed, that a check for pinning still holds when its
  change is saved, and whom `would_reveal` names: against a plain model, and in races.
- That an approval outlasts a change to another grant or patch, and retries with an idempotency key.
- That the pages of a list of downloads have each of them once and in order, against a plain model.
  A steward's list is made from the contractor's, without the positions.
- The summaries' figures (against a plain model), which districts a shape's summaries are of, and
  that each borehole is inside its district.
- Which searches and selections are refused.
- Who may call each route, including who may make a steward or disable an account.
- What survives a crash or a failing disk.
- That a redraw is made while others add boreholes and search, and the times under "Speed". The
  scripts in slow/ try those on a whole city, and `stet test` leaves them out. After `stet build`,
  run each of slow/busy_redraw.stet and slow/routes.stet like this:

      PROGRAM=$PWD/tmp/main DATA=$(mktemp -d) PORT=8099 URL=http://127.0.0.1:8099 stet run slow/routes.stet
