// The one way by which a contractor gets a borehole's record.
import server/saved_state { Tx }
import ./borehole { Record }
import ./grid { Rectangle }
import ./id { Id }
import ./state { State }

// Returns the first `limit` ids past `after` of the contractor's licensed boreholes in the window.
pub fn find(
  state: State,
  contractor: Str,
  window: Rectangle,
  after: Id?,
  limit: Size,
  now: Moment,
) -> List<Id> {
  license = state.boundaries.license(contractor)

  // The license is tested first, though the window is cheaper. The other way around, a search would
  // take longer for each hidden borehole in its window, and a patient searcher could time that.
  state.survey.find(after, limit, position => {
    license.covers(position, now) and window.contains(position)
  })
}

// Returns the records that the caller is licensed for, and saves them as downloaded. Both happen in
// one change, so no boundary can move in between.
pub fn hand_over(edit state: State, tx: Tx, ids: [Id]) -> List<Record> {
  claim every record in result {
    state.boundaries.allow(tx.user_id, record.borehole.value.position, tx.now)
      and state.downloads.row((tx.user_id, record.id)) is not none
  }

  license = state.boundaries.license(tx.user_id)
  var records = List<Record>()
  for id in ids {
    record = state.survey.record(id) else continue
    if not license.covers(record.borehole.value.position, tx.now) { continue }

    if not state.downloads.has((tx.user_id, id)) {
      state.downloads.insert((tx.user_id, id), tx.now)
    }

    records.push(record)
  }

  records
}
