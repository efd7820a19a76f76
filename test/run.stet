// Runs the built server, for what a simulation can't show: real sockets and files, a city's worth
// of boreholes, and the largest polygons, corridors, batches, pages, selections and lists.
import exec
import json { Json }
import web
import ./client {
  Batch, Change, draw_city, Impact, Layer, log_in, make_change, Outline, Point, post_for_long_reply,
  start,
}

data Record { id: Text }
data Summary { boreholes: Int }
data Results is Json { boreholes: List<Record>, districts: List<Summary> }

data Corridor { line: Outline, within: Int }
data Route is Json { corridor: Corridor }
data Selection is Json { ids: List<Text> }
data Delivery is Json { boreholes: List<Record>, unavailable: List<Text> }

data OwnDownload { borehole: Text, position: Point? }
data OwnDownloadList is Json { downloads: List<OwnDownload>, next: Text? }

const city_size = 100_000
const download_count = 1_200

// A parabola with the most corners allowed, which is closed along the top of the grid.
fn bowl() -> Outline {
  var corners = List.filled_by(998, i => ((i - 499) * 1_000_000, (i - 499) * (i - 499) * 1_000))
  corners.extend([(1_000_000_000, 1_000_000_000), (-1_000_000_000, 1_000_000_000)])
  corners
}

// The boreholes are in a line inside the bowl.
fn position_of(number: Int) -> Point { Point { x: number * 1_000, y: 200_000_000 } }

fn in_line(first: Int, count: Size, layers: List<Layer>) -> List<client.Borehole> {
  List.filled_by(
    count,
    i => client.borehole((first + i).zero_pad(6), position_of(first + i), layers),
  )
}

fn layers_of(count: Size, description: Str) -> List<Layer> {
  List.filled_by(count, i => Layer { soil: "clay", bottom_cm: i + 1, description })
}

// There's only one contractor.
fn impact_of(listed: client.Preview) -> Impact { listed.impacts()[0] }

fn largest_page(contractor: web.Client) -> Results {
  search = `{"window":{"min_x":0,"min_y":0,"max_x":1000000000,"max_y":1000000000},"limit":200}`
  json.decode<Results>(post_for_long_reply(contractor, "/search", search))
}

// The line crosses the grid again and again, so every borehole is measured against each of its
// edges. It misses them all until it ends at this one.
fn longest_route_to(contractor: web.Client, verb: Str, number: Int) -> List<Record> {
  far = 1_000_000_000
  var line = List.filled_by(999, i => if i % 2 == 0 { (-far, i - far) } else { (far, far - i) })
  line.push((number * 1_000, 200_000_000))
  route = Route { corridor: Corridor { line, within: 1 } }
  contractor.post_json<Results>("/{verb}", json.encode(route)).boreholes
}

fn largest_selection(contractor: web.Client, first: Int) -> Delivery {
  selection = json.encode(Selection { ids: List.filled_by(200, i => (first + i).zero_pad(6)) })
  json.decode<Delivery>(post_for_long_reply(contractor, "/downloads", selection))
}

// The contractor has downloaded more than the largest page holds, but less than two.
fn own_downloads(contractor: web.Client) -> List<OwnDownload> {
  first = contractor.get_json<OwnDownloadList>("/me/downloads?limit=1000")
  from = first.next else panic("the list ends early")
  second = contractor.get_json<OwnDownloadList>("/me/downloads?limit=1000&from={from}")
  if first.downloads.size != 1_000 or second.next is not none { panic("the pages are wrong") }
  first.downloads + second.downloads
}

fn main() {
  var server = start()
  steward = log_in("head")
  draw_city(steward, bowl())

  // The first page's records are as large as they can be, since JSON needs six bytes for each of
  // these characters.
  largest = layers_of(200, "\u{1}".repeat(500))
  for first in 0..200 by 5 { client.add_batch(steward, in_line(first, 5, largest)) }
  for first in 200..city_size by 1_000 {
    count = min(1_000, city_size - first)
    client.add_batch(steward, in_line(first, count, layers_of(8, "stiff brown clay")))
  }

  listing = steward.request("/boreholes?limit=500", web.Request { max_body: 200 << 20 })
  if json.decode<Batch>(listing.body).boreholes[0].layers != largest { panic("a record changed") }

  contractor = client.add_contractor(steward, "acme")

  // Every borehole is still hidden from Acme, so each needs an alternative in both outlines.
  draw_city(steward, bowl().reversed())

  gains = impact_of(make_change(steward, client.grant("g", contractor, bowl()))).gains
  if gains.size != city_size { panic("the grant misses a borehole") }

  acme = log_in("acme")
  if largest_page(acme).boreholes.size != 200 { panic("the page isn't full") }
  for first in 0..download_count by 200 {
    if largest_selection(acme, first).boreholes.size != 200 { panic("the selection isn't whole") }
  }

  placed = List.filled_by(download_count, i => {
    OwnDownload { borehole: i.zero_pad(6), position: position_of(i) }
  })

  if own_downloads(acme) != placed { panic("the list of downloads is wrong") }

  // The search's borehole is already downloaded, and the look's isn't.
  for (verb, number) in [("search", 0), ("look", city_size - 1)] {
    found = longest_route_to(acme, verb, number)
    if found != [Record { id: number.zero_pad(6) }] { panic("the route's boreholes are wrong") }
  }

  shortening = Change { kind: "set_expiry", grant: "g", expires_at: "9998-01-01T00:00:00Z" }
  cut_short = impact_of(make_change(steward, shortening)).losses_at_expiry
  if cut_short.size != city_size { panic("the shortening misses a borehole") }

  // The grant, the downloads and the look are really on the disk.
  _ = exec.stop(server, :kill, 0s)
  server = start()
  patch = Change { kind: "withdraw", id: "p", area: bowl() }
  losses = impact_of(make_change(steward, patch)).losses
  if losses.size != city_size { panic("the patch misses a borehole") }
  if losses.count(entry => entry.downloaded) != download_count { panic("a download was forgotten") }
  if losses.count(entry => entry.located) != download_count + 1 { panic("a look was forgotten") }

  unplaced = placed.map(it => OwnDownload { ..it, position: none })
  if own_downloads(acme) != unplaced { panic("a withdrawn borehole was placed") }

  left = largest_page(log_in("acme"))
  if not left.boreholes.is_empty() { panic("a withdrawn record was sent") }
  if left.districts != [Summary { boreholes: city_size }] { panic("the summary is wrong") }
  client.stop(server)
}
