// The stored data, and the rules that every change to it follows.
import server/saved_state { Tx }
import server/store
import ./boundaries { Boundaries }
import ./id { Id }
import ./survey { Survey }

// A contractor's account has role 0.
pub const steward_role = 1

pub data Contractor { name: Text }

pub type State {
  pub contractors: store.Table<Text, Contractor> = store.Table(),  // by the id of their account
  pub survey: Survey = Survey(),
  pub boundaries: Boundaries = Boundaries(),

  // When each contractor was first sent each record.
  pub downloads: store.Table<(Text, Id), Moment> = store.Table(),

  pub readonly revision: Int = 0,  // It goes up whenever the survey or the boundaries change.
}

pub State is store.Tables

pub fn State.new() -> State { State {} }

// Whether there's such a borehole, and the contractor is licensed for it.
pub spec fn may_see(
  survey: Survey,
  boundaries: Boundaries,
  contractor: Str,
  id: Id,
  now: Moment,
) -> Bool {
  survey.place_of(id) is some(position) and boundaries.allow(contractor, position, now)
}

pub fn State.count_revision(edit self, before: State) {
  if @survey.has_changed(before.survey) or @boundaries.has_changed(before.boundaries) {
    @revision += 1
  }
}

pub const database = saved_state.Database<State>.new()

pub State is saved_state.Stored {
  keeps_members = true

  fn add_to_change(before: State, edit after: State, edit _tx: Tx) { after.count_revision(before) }

  fn rules(before: State, after: State, edit tx: Tx) {
    // A new table won't compile until it's listed here.
    State { contractors, survey, boundaries, downloads, revision: _ } = after
    is_steward = tx.role >= steward_role

    tx.guard_rule(
      "only a steward changes the contractors",
      contractors.all_changes(before.contractors, (_, _, _) => is_steward),
    )

    tx.guard_rule(
      "only a steward changes the survey",
      is_steward or not survey.has_changed(before.survey),
    )

    tx.guard_rule(
      "only a steward changes the boundaries",
      is_steward or not boundaries.has_changed(before.boundaries),
    )

    license = boundaries.license(tx.user_id)
    is_licensed = downloads.all_changes(before.downloads, ((contractor, id), _, _) => {
      contractor == tx.user_id
        and survey.position(id) is some(position)
        and license.covers(position, tx.now)
    })

    tx.guard_rule("a contractor downloads only what they're licensed for", is_licensed)
    tx.guard_rule(
      "a download is never forgotten",
      downloads.all_old_rows(before.downloads, _ => false),
    )
  }
}
