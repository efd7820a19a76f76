// The one way by which a contractor gets a borehole's record.
import server/saved_state { Tx }
import ./borehole { Record }
import ./grid { Rectangle }
import ./id { Id }
import ./state { may_see, State }

spec fn is_match(state: State, contractor: Str, window: Rectangle, id: Id, now: Moment) -> Bool {
  may_see(state.survey, state.boundaries, contractor, id, now)
    and state.survey.place_of(id) is some(at)
    and window.min_x <= at.x <= window.max_x
    and window.min_y <= at.y <= window.max_y
}

// Returns the first `limit` ids past `after` of the contractor's licensed boreholes in the window.
pub fn find(
  state: State,
  contractor: Str,
  window: Rectangle,
  after: Id?,
  limit: Size,
  now: Moment,
) -> List<Id> {
  claim result.size <= limit
  claim every id in result { is_match(state, contractor, window, id, now) }

  // A match is left out only if it belongs to an earlier page or a later one.
  claim every id: Id {
    if is_match(state, contractor, window, id, now) and not result.has(id) {
      (after is some(last) and id <= last)
        or (result.size == limit and every listed in result { listed < id })
    }
  }

  // The ids rise, so none comes twice, on this page or across pages.
  claim every i in 1..result.size { result[i - 1] < result[i] }
  claim if after is some(last) {
    every id in result { last < id }
  }

  license = state.boundaries.license(contractor)

  // The license is tested first, though the window is cheaper. The other way around, a search would
  // take longer for each hidden borehole in its window, and a patient searcher could time that.
  state.survey.find(after, limit, position => {
    license.covers(position, now) and window.contains(position)
  })
}

// Returns the records that the caller is licensed for, and saves them as downloaded. Both happen in
// one change, so no boundary can move in between.
pub fn hand_over(edit state: State, tx: Tx, ids: [Id]) -> List<Record> {
  claim every record in result {
    state.boundaries.allow(tx.user_id, record.borehole.value.position, tx.now)
      and state.downloads.row((tx.user_id, record.id)) is not none
  }

  claim result.map(record => record.id)
    == ids.filter(id => may_see(state.survey, state.boundaries, tx.user_id, id, tx.now))

  license = state.boundaries.license(tx.user_id)
  var records = List<Record>()
  for id in ids {
    record = state.survey.record(id) else continue
    if not license.covers(record.borehole.value.position, tx.now) { continue }

    if not state.downloads.has((tx.user_id, id)) {
      state.downloads.insert((tx.user_id, id), tx.now)
    }

    records.push(record)
  }

  records
}
