// What a preview's lists have to be, for claims.
part of preview

spec fn names_no_stranger(state: State, change: Change) -> Bool {
  if change.contractor() is some(named) { state.contractors.row(named) is not none } else { true }
}

spec fn has_gain(listed: [Impact], contractor: Str, id: Id) -> Bool {
  any impact in listed {
    impact.contractor == contractor and any entry in impact.gains { entry.borehole == id }
  }
}

spec fn has_loss(listed: [Impact], contractor: Str, id: Id) -> Bool {
  any impact in listed {
    impact.contractor == contractor and any entry in impact.losses { entry.borehole == id }
  }
}

spec fn has_loss_at_expiry(listed: [Impact], contractor: Str, id: Id) -> Bool {
  any impact in listed {
    impact.contractor == contractor
      and any entry in impact.losses_at_expiry { entry.borehole == id }
  }
}

// Whether each contractor comes once, in order and by their own name, with something to list.
spec fn is_well_formed(listed: [Impact], state: State) -> Bool {
  are_by_contractor(listed) and every impact in listed {
    state.contractors.row(impact.contractor)?.name == impact.name
      and impact.gains.size + impact.losses.size + impact.losses_at_expiry.size > 0
      and are_well_formed(impact.gains, state, impact.contractor)
      and are_well_formed(impact.losses, state, impact.contractor)
      and are_well_formed(impact.losses_at_expiry, state, impact.contractor)
  }
}

spec fn are_by_contractor(listed: [Impact]) -> Bool {
  are_rising_by(listed, impact => impact.contractor)
}

// Whether each borehole comes once and in order, and has the contractor's own marks.
spec fn are_well_formed(entries: [Entry], state: State, contractor: Str) -> Bool {
  are_rising_by(entries, entry => entry.borehole) and every entry in entries {
    entry.downloaded == (state.downloads.row((contractor, entry.borehole)) is not none)
      and entry.located == state.has_located(contractor, entry.borehole)
  }
}

// Whether the entries are well formed, and are exactly those of the first `count` sites that
// belong.
spec fn lists_up_to(
  count: Int,
  entries: [Entry],
  sites: [Site],
  state: State,
  contractor: Str,
  belongs: fn(Point) -> Bool,
) -> Bool {
  are_well_formed(entries, state, contractor) and every id: Id {
    (any entry in entries { entry.borehole == id })
      == any i, site in sites { i < count and site.id == id and belongs(site.position) }
  }
}

// Whether the sites are real, and include each borehole that the contractor may see under
// `these` boundaries and not under `those`.
spec fn has_every_difference(
  sites: [Site],
  survey: Survey,
  these: Boundaries,
  those: Boundaries,
  contractor: Str,
  now: Moment,
) -> Bool {
  (every site in sites { survey.place_of(site.id) == some(site.position) }) and every id: Id {
    if may_see(survey, these, contractor, id, now)
        and not may_see(survey, those, contractor, id, now) {
      any site in sites { site.id == id }
    }
  }
}

// Whether the entries are exactly the boreholes that the contractor may see under `these`
// boundaries and not under `those`.
spec fn lists(
  listed: [Entry],
  state: State,
  these: Boundaries,
  those: Boundaries,
  contractor: Str,
  now: Moment,
) -> Bool {
  every id: Id {
    (any entry in listed { entry.borehole == id })
      == (may_see(state.survey, these, contractor, id, now)
        and not may_see(state.survey, those, contractor, id, now))
  }
}

// Whether the entries are exactly the boreholes that the contractor may see both now and under
// `changed`, and that `changed` takes from them at some other moment.
spec fn lists_cut_short(
  listed: [Entry],
  state: State,
  changed: Boundaries,
  contractor: Str,
  now: Moment,
) -> Bool {
  every id: Id {
    (any entry in listed { entry.borehole == id })
      == (may_see(state.survey, state.boundaries, contractor, id, now)
        and may_see(state.survey, changed, contractor, id, now)
        and any at: Moment {
          may_see(state.survey, state.boundaries, contractor, id, at)
            and not may_see(state.survey, changed, contractor, id, at)
        })
  }
}
