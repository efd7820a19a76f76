// The stored data, and the rules that every change to it follows.
import server/saved_state { Tx }
import server/store
import ./boundaries { Boundaries }
import ./id { Id }
import ./license { License }
import ./survey { Survey }

// A contractor's account has role 0.
pub const steward_role = 1

pub data Contractor { name: Text }

// A time for each contractor and borehole.
pub type Marks = store.Table<(Text, Id), Moment>

pub type State {
  pub contractors: store.Table<Text, Contractor> = store.Table(),  // by the id of their account
  pub survey: Survey = Survey(),
  pub boundaries: Boundaries = Boundaries(),

  // When each contractor was first sent each record.
  pub downloads: Marks = store.Table(),

  // When each contractor was first sent each borehole in a look.
  pub looks: Marks = store.Table(),

  pub readonly revision: Int = 0,  // It goes up whenever the survey or the boundaries change.
}

pub State is store.Tables

pub fn State.new() -> State { State {} }

// Whether the contractor has been sent the borehole's position, in a look or in full.
pub spec fn State.has_located(self, contractor: Str, id: Id) -> Bool {
  @looks.row((contractor, id)) is not none or @downloads.row((contractor, id)) is not none
}

// Whether there's such a borehole, and the contractor is licensed for it.
pub spec fn may_see(
  survey: Survey,
  boundaries: Boundaries,
  contractor: Str,
  id: Id,
  now: Moment,
) -> Bool {
  survey.place_of(id) is some(position) and boundaries.allow(contractor, position, now)
}

// Whether every borehole, grant and patch is where it is in the other state, and the same changes
// have been counted.
pub spec fn State.has_same_map(self, other: State) -> Bool {
  @boundaries.have_same_rows(other.boundaries)
    and every id: Id { @survey.place_of(id) == other.survey.place_of(id) }
}

// Whether every grant is to one of the contractors, so that a preview can't overlook its holder.
pub spec fn State.knows_every_grantee(self) -> Bool {
  every id: Id {
    if @boundaries.grants.row(id) is some(grant) { @contractors.row(grant.contractor) is not none }
  }
}

pub fn State.count_revision(edit self, before: State) {
  if @survey.has_changed(before.survey) or @boundaries.has_changed(before.boundaries) {
    @revision += 1
  }
}

// Whether a check that was made at that revision and time would still find the same.
pub fn State.is_unchanged_since(self, revision: Int, at: Moment, now: Moment) -> Bool {
  revision == @revision and not @boundaries.has_expiry_between(at, now)
}

// Whether every mark that differs from `before` is the caller's, on a borehole in their license.
fn are_licensed(marks: Marks, before: Marks, survey: Survey, license: License, tx: Tx) -> Bool {
  marks.all_changes(before, ((contractor, id), _, _) => {
    contractor == tx.user_id
      and survey.position(id) is some(position)
      and license.covers(position, tx.now)
  })
}

pub const database = saved_state.Database<State>.new()

pub State is saved_state.Stored {
  keeps_members = true

  fn add_to_change(before: State, edit after: State, edit _tx: Tx) { after.count_revision(before) }

  fn rules(before: State, after: State, edit tx: Tx) {
    // A new table won't compile until it's listed here.
    State { contractors, survey, boundaries, downloads, looks, revision: _ } = after
    is_steward = tx.role >= steward_role

    kept_contractors = tx.keeps_rule(
      "only a steward changes the contractors",
      contractors.all_changes(before.contractors, (_, _, _) => is_steward),
    )
    proved require kept_contractors

    kept_survey = tx.keeps_rule(
      "only a steward changes the survey",
      is_steward or not survey.has_changed(before.survey),
    )
    proved require kept_survey

    kept_boundaries = tx.keeps_rule(
      "only a steward changes the boundaries",
      is_steward or not boundaries.has_changed(before.boundaries),
    )
    proved require kept_boundaries

    // If a count went back, the approvals that it had ended would work again.
    counts_rise = boundaries.counts.all_changes(before.boundaries.counts, (_, was, now) => {
      (was else 0) < (now else 0)
    })

    kept_every_count = tx.keeps_rule("a change that was made is never forgotten", counts_rise)
    proved require kept_every_count

    // A preview goes through the contractors, so it would overlook a grant to anyone else. This is
    // only guarded, since the route looks the contractor up before its change begins.
    grantees_exist = boundaries.grants.all_new_values(
      before.boundaries.grants,
      grant => grant.contractor,
      id => contractors.has(id),
    )

    tx.guard_rule("a grant is made only to a contractor", grantees_exist)
    kept_every_contractor = tx.keeps_rule(
      "a contractor is never removed",
      contractors.all_changes(before.contractors, (_, _, contractor) => contractor is not none),
    )
    proved require kept_every_contractor

    license = boundaries.license(tx.user_id)
    is_licensed = are_licensed(downloads, before.downloads, survey, license, tx)
    kept_is_licensed =
      tx.keeps_rule("a contractor downloads only what they're licensed for", is_licensed)
    proved require kept_is_licensed

    kept_every_download = tx.keeps_rule(
      "a download is never forgotten",
      downloads.all_old_rows(before.downloads, _ => false),
    )
    proved require kept_every_download

    kept_looks_licensed = tx.keeps_rule(
      "a contractor looks only at what they're licensed for",
      are_licensed(looks, before.looks, survey, license, tx),
    )
    proved require kept_looks_licensed

    kept_every_look =
      tx.keeps_rule("a look is never forgotten", looks.all_old_rows(before.looks, _ => false))
    proved require kept_every_look

    if not tx.skips_proof {
      // A review is good for as long as the revision stays the same.
      proved require after.revision > before.revision
        or (after.revision == before.revision and after.has_same_map(before))

      // A list of downloads looks up each of its boreholes.
      proved require every id: Id {
        if before.survey.stored(id) is not none { survey.stored(id) is not none }
      }
    }
  }
}
