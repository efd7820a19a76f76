// What the tests that work on a `State` directly, with no server, share.
import time
import ./borehole { Borehole, Layer }
import ./boundaries { Change, NewPatch }
import ./grid { Coordinate, Point }
import ./id { Id }
import ./state { State }

pub const start = Moment.epoch()

// A borehole in the district "E", of which only the position matters.
pub fn borehole_at(x: Coordinate, y: Coordinate) -> Borehole {
  layers: List<Layer> = [Layer { soil: :clay, bottom_cm: 100 }]
  Borehole { district: "E", position: Point { x, y }, drilled_on: time.date(start), layers }
}

pub fn patch(id: Id) -> Change { :withdraw(NewPatch { id, area: [(0, 0), (9, 0), (0, 9)] }) }

// Edits the state as the store would, which counts the revision.
pub fn change_state<E>(edit state: State, make_edit: fn(edit State) fails E) {
  before = copy state
  make_edit(edit state)
  state.count_revision(before)
}

// Adds or moves a borehole, with no check for pinning.
pub fn drill(edit state: State, id: Id, x: Coordinate, y: Coordinate) {
  change_state(edit state, draft => draft.survey.put_borehole(id, borehole_at(x, y)))
}
