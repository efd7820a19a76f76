// The survey's districts and boreholes. Every borehole lies inside the district that it names.
import error
import format
import server/store
import ./borehole { Borehole, Record }
import ./grid { Point, Rectangle }
import ./id { Id }
import ./order { are_rising_by }
import ./polygon { Polygon }
import ./tally { Summary, Tally }

pub type Name = Text where 1 <= it.size <= 200

pub data District { name: Name, boundary: Polygon }

pub type Survey {
  pub readonly districts: store.Table<Id, District> = store.Table(),
  boreholes: store.Table<Id, Borehole> = store.Table(),
  tallies: store.Table<Id, Tally> = store.Table(),  // by district
}

pub Survey is store.Tables

pub fn Survey.new() -> Survey { Survey {} }

// Adds a district, or redraws one.
pub fn Survey.put_district(edit self, id: Id, take district: District) {
  if @would_strand(id, district.boundary) {
    fail error.conflict("that would leave a borehole outside its district", code: "stranded")
  }

  @districts.put(id, district)
}

// Whether the boundary leaves out one of the district's boreholes.
pub fn Survey.would_strand(self, district: Id, boundary: Polygon) -> Bool {
  claim result == any id: Id {
    @stored(id) is some(it) and it.district == district and not boundary.contains(it.position)
  }

  @boreholes.all().any(row => {
    row.read(it => it.district == district and not boundary.contains(it.position))
  })
}

// Adds a borehole, or corrects one.
pub fn Survey.put_borehole(edit self, id: Id, take borehole: Borehole) {
  is_inside = @districts.read(borehole.district, it => it.boundary.contains(borehole.position))
    else fail error.bad_request("there's no such district", code: "unknown_district")
  error.check(is_inside, "the borehole is outside its district", code: "outside_district")

  if @boreholes.get(id) is some(earlier) {
    @update_tally(earlier.district, tally => tally.remove(earlier.layers))
  }

  @update_tally(borehole.district, tally => tally.add(borehole.layers))
  @boreholes.put(id, borehole)
}

fn Survey.update_tally(edit self, district: Id, update: fn(edit Tally)) {
  var tally = @tallies.get(district) else Tally {}
  update(edit tally)
  @tallies.put(district, tally)
}

// Summarizes each district whose bounding rectangle meets that of a search's shape. A summary is
// always of the whole district. If it counted only what's in the shape, a searcher could shrink the
// shape until it had closed in on a borehole.
pub fn Survey.summaries(self, shape_bounds: Rectangle) -> List<Summary> {
  summarize(@districts, @tallies, shape_bounds)
}

// This isn't given the boreholes, so it can't depend on where they are.
fn summarize(
  districts: store.Table<Id, District>,
  tallies: store.Table<Id, Tally>,
  shape_bounds: Rectangle,
) -> List<Summary> {
  var summaries = List<Summary>()
  for row in districts.all() {
    (name, bounds) = row.read(district => (district.name, district.boundary.bounds))
    if not shape_bounds.overlaps(bounds) { continue }
    summaries.push((tallies.get(row.key()) else Tally {}).summary(row.key(), name))
  }

  summaries
}

pub fn Survey.has_borehole(self, id: Id) -> Bool { @boreholes.has(id) }

// What's stored of a borehole, and where it is, for claims.
pub spec fn Survey.stored(self, id: Id) -> Borehole? { @boreholes.row(id) }
pub spec fn Survey.place_of(self, id: Id) -> Point? { @boreholes.row(id)?.position }

// Whether the two surveys are the same in everything but where their boreholes are.
pub spec fn Survey.differs_only_in_positions(self, other: Survey) -> Bool {
  identical(@districts, other.districts) and identical(@tallies, other.tallies) and every id: Id {
    match (@stored(id), other.stored(id)) {
      (some(here), some(there)) => identical(Borehole { ..here, position: there.position }, there)
      (none, none) => true
      else => false
    }
  }
}

pub data Site { id: Id, district: Id, position: Point }

// Where each borehole in the rectangle is, in the order of their ids.
pub fn Survey.sites_in(self, rectangle: Rectangle) -> List<Site> {
  claim are_rising_by(result, site => site.id)
  claim every site in result { @place_of(site.id) == some(site.position) }
  claim every site in result { @stored(site.id)?.district == some(site.district) }
  claim every id: Id {
    if @place_of(id) is some(position) and rectangle.contains(position) {
      any site in result { site.id == id }
    }
  }

  var sites = List<Site>()
  for row in @boreholes.all() {
    (district, position) = row.read(it => (it.district, it.position))
    if rectangle.contains(position) { sites.push(Site { id: row.key(), district, position }) }
  }

  sites
}

// Returns the first `limit` ids past `after` of the boreholes that are wanted.
pub fn Survey.find(
  self,
  after: Id?,
  limit: Size,
  is_wanted: pure fn(Borehole) -> Bool,
) -> List<Id> {
  claim every id: Id {
    if @stored(id) is some(borehole) and is_wanted(borehole) and not result.has(id) {
      (after is some(last) and id <= last)
        or (result.size == limit and every listed in result { listed < id })
    }
  }

  var ids = List<Id>()
  for row in @boreholes.all().after(after) {
    invariant every id: Id {
      if _rest.rows_left().get(id) is not none {
        every listed in ids { listed < id }
      }
    }

    invariant every id: Id {
      if @stored(id) is some(borehole) and is_wanted(borehole) and not ids.has(id) {
        (after is some(last) and id <= last) or _rest.rows_left().get(id) is not none
      }
    }

    if ids.size == limit { break }
    if row.read(it => is_wanted(it)) { ids.push(row.key()) }
  }

  ids
}

pub fn Survey.position(self, id: Id) -> Point? { @boreholes.read(id, it => it.position) }

pub fn Survey.site(self, id: Id) -> Site? {
  @boreholes.read(id, it => Site { id, district: it.district, position: it.position })
}

pub fn Survey.record(self, id: Id) -> Record? {
  Record { id, borehole: format.Flat(try @boreholes.get(id)) }
}

pub fn Survey.page_of_records(self, cursor: Str, limit: Int) -> store.Page<Record> {
  @boreholes.all()
    .page(cursor, limit, (id, borehole) => { Record { id, borehole: format.Flat(borehole) } })
}

// Whether this was made by editing `before`, which is what `has_changed` relies on.
pub spec fn Survey.comes_from(self, before: Survey) -> Bool {
  @boreholes.has_same_origin(before.boreholes)
}

// Whether any row differs from `before`.
pub fn Survey.has_changed(self, before: Survey) -> Bool {
  Survey { districts, boreholes, tallies } = self
  not (districts.all_changes(before.districts, (_, _, _) => false)
    and boreholes.all_changes(before.boreholes, (_, _, _) => false)
    and tallies.all_changes(before.tallies, (_, _, _) => false))
}
