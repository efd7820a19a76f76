// The one way by which a contractor gets a borehole's record, or its position.
import json { Json }
import server/saved_state { Tx }
import server/store
import ./borehole { Record, Sighting }
import ./criteria { any_borehole, Criteria }
import ./grid { Point }
import ./id { Id }
import ./order { are_rising }
import ./state { Marks, may_see, State }
import ./tally { Summary }

pub type SearchPageSize = Int where 1 <= it <= 200
pub data Search { criteria: Criteria, after: Id?, limit: SearchPageSize }

// All of a search's reply, except that it has ids in place of records.
pub data Page { ids: List<Id>, next: Id?, districts: List<Summary> }

pub fn look_up(state: State, contractor: Str, wanted: Search, now: Moment) -> Page {
  claim every id in result.ids { is_wanted(state, contractor, wanted, id, now) }
  claim are_rising(result.ids)

  // A match is left out only if it comes after `next`.
  claim every id: Id {
    if is_wanted(state, contractor, wanted, id, now) and not result.ids.has(id) {
      result.next is some(last) and last < id
    }
  }

  // Only a full page has a `next`, which is its last id, and then there's more to come.
  claim result.ids.size <= wanted.limit
  claim if result.next is some(last) {
    result.ids.size == wanted.limit
      and result.ids.last() == some(last)
      and any id: Id { last < id and is_wanted(state, contractor, wanted, id, now) }
  }

  Search { criteria, after, limit } = wanted
  var ids = find(state, contractor, criteria, after, limit + 1, now)
  next: Id? = if ids.size > limit { ids[limit - 1] } else { none }
  ids.truncate(limit)
  Page { ids, next, districts: state.survey.summaries(criteria.shape.bounds()) }
}

// Whether the borehole is a match that belongs on this page or a later one.
pub spec fn is_wanted(state: State, contractor: Str, wanted: Search, id: Id, now: Moment) -> Bool {
  is_match(state, contractor, wanted.criteria, id, now)
    and if wanted.after is some(last) { last < id } else { true }
}

pub spec fn is_match(
  state: State,
  contractor: Str,
  criteria: Criteria,
  id: Id,
  now: Moment,
) -> Bool {
  may_see(state.survey, state.boundaries, contractor, id, now)
    and state.survey.stored(id) is some(borehole)
    and criteria.are_met_by(borehole)
}

// Returns the first `limit` ids past `after` of the contractor's licensed boreholes that match.
fn find(
  state: State,
  contractor: Str,
  criteria: Criteria,
  after: Id?,
  limit: Size,
  now: Moment,
) -> List<Id> {
  claim result.size <= limit
  claim every id in result { is_match(state, contractor, criteria, id, now) }

  // A match is left out only if it belongs to an earlier page or a later one.
  claim every id: Id {
    if is_match(state, contractor, criteria, id, now) and not result.has(id) {
      (after is some(last) and id <= last)
        or (result.size == limit and every listed in result { listed < id })
    }
  }

  // The ids rise, so none comes twice, on this page or across pages.
  claim are_rising(result)
  claim if after is some(last) {
    every id in result { last < id }
  }

  license = state.boundaries.license(contractor)

  // The license is tested first, even if that costs more. The other way around, a search would take
  // longer for each hidden borehole in its shape, and a patient searcher could time that.
  state.survey.find(after, limit, borehole => {
    license.covers(borehole.position, now) and criteria.accept(borehole)
  })
}

// Returns the records that match and are licensed to the caller, and saves them as downloaded.
// Both happen in one change, so no boundary can move in between.
pub fn hand_over(edit state: State, tx: Tx, ids: [Id], criteria: Criteria) -> List<Record> {
  claim every record in result {
    state.boundaries.allow(tx.user_id, record.borehole.value.position, tx.now)
      and criteria.are_met_by(record.borehole.value)
      and state.downloads.row((tx.user_id, record.id)) is not none
  }

  claim result.map(record => record.id)
    == ids.filter(id => is_match(state, tx.user_id, criteria, id, tx.now))

  claim every record in result {
    state.survey.stored(record.id) == some(record.borehole.value)
  }

  // Nothing else is saved as downloaded, and a download keeps the time that it first had.
  claim every contractor: Text, id: Id {
    earlier = (old state).downloads.row((contractor, id))
    is_sent = contractor == tx.user_id and any record in result { record.id == id }
    state.downloads.row((contractor, id))
      == if is_sent { some(earlier else tx.now) } else { earlier }
  }

  claim identical(state.looks, old state.looks)

  records = still_matching(state, tx, ids, criteria)
  for record in records {
    key = (tx.user_id, record.id)
    if not state.downloads.has(key) { state.downloads.insert(key, tx.now) }
  }

  records
}

pub data Delivery is Json { boreholes: List<Record>, unavailable: List<Id> }

// Hands over the licensed records among the ids. An unlicensed id is answered like an unknown one.
pub fn deliver(edit state: State, tx: Tx, ids: [Id]) -> Delivery {
  claim are_rising(result.boreholes.map(record => record.id)) and are_rising(result.unavailable)
  claim every id: Id {
    is_licensed = may_see(state.survey, state.boundaries, tx.user_id, id, tx.now)
    (any record in result.boreholes { record.id == id }) == (ids.has(id) and is_licensed)
      and result.unavailable.has(id) == (ids.has(id) and not is_licensed)
  }

  claim every record in result.boreholes {
    state.survey.stored(record.id) == some(record.borehole.value)
  }

  // Just the records that are returned become downloaded.
  claim every contractor: Text, id: Id {
    earlier = (old state).downloads.row((contractor, id))
    is_sent = contractor == tx.user_id and any record in result.boreholes { record.id == id }
    state.downloads.row((contractor, id))
      == if is_sent { some(earlier else tx.now) } else { earlier }
  }

  claim identical(state.looks, old state.looks)

  distinct = sorted_once(ids)
  boreholes = hand_over(edit state, tx, distinct, any_borehole)
  sent = boreholes.map(record => record.id)

  prove are_rising(sent)

  Delivery { boreholes, unavailable: distinct.filter(id => not sent.has(id)) }
}

fn sorted_once(ids: [Id]) -> List<Id> {
  claim are_rising(result)
  claim every id: Id { result.has(id) == ids.has(id) }

  var sorted = ids.sorted()
  sorted.dedup()
  sorted
}

// Returns what a look shows of the boreholes that `hand_over` would send, and saves them as looked
// at, in the same change.
pub fn show(edit state: State, tx: Tx, ids: [Id], criteria: Criteria) -> List<Sighting> {
  claim result.map(sighting => sighting.id)
    == ids.filter(id => is_match(state, tx.user_id, criteria, id, tx.now))

  claim every sighting in result {
    state.boundaries.allow(tx.user_id, sighting.position, tx.now)
      and state.has_located(tx.user_id, sighting.id)
  }

  claim every sighting in result {
    state.survey.stored(sighting.id) is some(stored)
      and sighting.district == stored.district
      and sighting.position == stored.position
      and sighting.drilled_on == stored.drilled_on
      and sighting.depth_cm == stored.layers[stored.layers.size - 1].bottom_cm
      and sighting.downloaded == (state.downloads.row((tx.user_id, sighting.id)) is not none)
  }

  // Nothing else is saved as looked at, and nothing at all as downloaded.
  claim every contractor: Text, id: Id {
    earlier = (old state).looks.row((contractor, id))
    is_sent = contractor == tx.user_id and any sighting in result { sighting.id == id }
    state.looks.row((contractor, id)) == if is_sent { some(earlier else tx.now) } else { earlier }
  }

  claim identical(state.downloads, old state.downloads)

  records = still_matching(state, tx, ids, criteria)
  for record in records {
    key = (tx.user_id, record.id)
    if not state.looks.has(key) { state.looks.insert(key, tx.now) }
  }

  records.map(record => {
    borehole = record.borehole.value
    Sighting {
      id: record.id,
      district: borehole.district,
      position: borehole.position,
      drilled_on: borehole.drilled_on,
      depth_cm: borehole.depth_cm(),
      downloaded: state.downloads.has((tx.user_id, record.id)),
    }
  })
}

// The ids may have been found in an earlier state, so nothing about them is taken on trust.
fn still_matching(state: State, tx: Tx, ids: [Id], criteria: Criteria) -> List<Record> {
  claim result.map(record => record.id)
    == ids.filter(id => is_match(state, tx.user_id, criteria, id, tx.now))

  claim every record in result {
    state.survey.stored(record.id) == some(record.borehole.value)
      and state.boundaries.allow(tx.user_id, record.borehole.value.position, tx.now)
      and criteria.are_met_by(record.borehole.value)
  }

  license = state.boundaries.license(tx.user_id)
  var records = List<Record>()
  for id in ids {
    record = state.survey.record(id) else continue
    borehole = record.borehole.value
    if license.covers(borehole.position, tx.now) and criteria.accept(borehole) {
      records.push(record)
    }
  }

  records
}

// `position` is where the borehole is now. It's none unless that's still licensed, or a contractor
// could follow a borehole into ground that's hidden from them.
pub data Download { borehole: Id, first_at: Moment, still_licensed: Bool, position: Point? }
pub Download is Json { writes_null = true }

// Returns a page of what the contractor has downloaded, in the order of the boreholes' ids.
pub fn list_downloads(
  state: State,
  contractor: Str,
  cursor: Str,
  limit: Int,
  now: Moment,
) -> store.Page<Download> {
  claim every entry in result.items {
    state.downloads.row((contractor, entry.borehole)) == some(entry.first_at)
  }

  claim every entry in result.items {
    is_licensed = may_see(state.survey, state.boundaries, contractor, entry.borehole, now)
    entry.still_licensed == is_licensed
      and entry.position == if is_licensed { state.survey.place_of(entry.borehole) } else { none }
  }

  // No position is sent that's off their ground, or that isn't remembered as located.
  claim every entry in result.items {
    if entry.position is some(position) {
      state.boundaries.allow(contractor, position, now)
        and state.has_located(contractor, entry.borehole)
    }
  }

  license = state.boundaries.license(contractor)
  page = page_of_marks(state.downloads, contractor, cursor, limit)
  items = page.items.map(((borehole, first_at)) => {
    place = state.survey.position(borehole) else panic("boreholes are never removed")
    still_licensed = license.covers(place, now)
    position: Point? = if still_licensed { place } else { none }
    Download { borehole, first_at, still_licensed, position }
  })

  store.Page { items, next: page.next }
}

// This isn't given the boreholes, so where a page ends can't depend on where they are.
fn page_of_marks(
  marks: Marks,
  contractor: Str,
  cursor: Str,
  limit: Int,
) -> store.Page<(Id, Moment)> {
  marks.all().under(contractor).page(cursor, limit, ((_, borehole), at) => (borehole, at))
}
