// Proves that what a contractor is sent doesn't depend on where in its district an unlicensed
// borehole is. Nothing calls this code. README.md says where the proof stops.
import server/saved_state { Tx }
import ./access { is_match, is_wanted, Search }
import ./borehole { Borehole }
import ./criteria { Criteria }
import ./grid { Point }
import ./id { Id }
import ./order { are_rising }
import ./state { may_see, State }
import ./survey { District }

// Whether the surveys differ only in the positions of boreholes that the contractor isn't licensed
// for in either state. Any number of them may be in different places.
pub spec fn look_alike(one: State, other: State, contractor: Str, now: Moment) -> Bool {
  identical(one.boundaries, other.boundaries)
    and one.survey.differs_only_in_positions(other.survey)
    and every id: Id {
      if one.survey.place_of(id) != other.survey.place_of(id) {
        not may_see(one.survey, one.boundaries, contractor, id, now)
          and not may_see(other.survey, other.boundaries, contractor, id, now)
      }
    }
}

// Adding or correcting a borehole leaves two states alike, wherever it's hidden in each. So its
// position doesn't find its way into the districts' totals.
pub fn hiding_a_borehole_keeps_states_alike(
  edit one: State,
  edit other: State,
  contractor: Str,
  now: Moment,
  id: Id,
  borehole: Borehole,
  elsewhere: Point,
) -> ProofOnly<Bool> fails nothing {
  proved require look_alike(one, other, contractor, now)
  proved require elsewhere == borehole.position
    or not (one.boundaries.allow(contractor, borehole.position, now)
      or one.boundaries.allow(contractor, elsewhere, now))
  claim result

  // A refusal goes to the steward, and not to the contractor.
  one.survey.put_borehole(id, borehole) catch _ { return proof_only(true) }
  other.survey.put_borehole(id, Borehole { ..borehole, position: elsewhere }) catch _ {
    return proof_only(true)
  }

  proof_only(look_alike(one, other, contractor, now))
}

// Redrawing a district looks at its boreholes' positions, but saves nothing about them.
pub fn redrawing_a_district_keeps_states_alike(
  edit one: State,
  edit other: State,
  contractor: Str,
  now: Moment,
  id: Id,
  district: District,
) -> ProofOnly<Bool> fails nothing {
  proved require look_alike(one, other, contractor, now)
  claim result

  // It's refused if it leaves out a borehole, so this supposes that both places are still inside.
  one.survey.put_district(id, district) catch _ { return proof_only(true) }
  other.survey.put_district(id, district) catch _ { return proof_only(true) }
  proof_only(look_alike(one, other, contractor, now))
}

// Any search or look finds the same ids, with the same `next` and the same summaries.
pub fn search_finds_the_same(
  one: State,
  other: State,
  contractor: Str,
  wanted: Search,
  now: Moment,
) -> Bool fails nothing {
  proved require look_alike(one, other, contractor, now)
  claim result

  page = access.look_up(one, contractor, wanted, now)
  other_page = access.look_up(other, contractor, wanted, now)

  // Both states have the same matches, and each page is the first of them in order.
  prove every id: Id {
    is_wanted(one, contractor, wanted, id, now) == is_wanted(other, contractor, wanted, id, now)
  }

  proof lists_start_alike(page.ids, other_page.ids, min(page.ids.size, other_page.ids.size))
  prove page.ids.size == other_page.ids.size
  page == other_page
}

// Whether each of `others` is in `ids`, or comes after all of them.
spec fn continues(ids: [Id], others: [Id]) -> Bool {
  every other in others {
    ids.has(other) or every id in ids { id < other }
  }
}

proof fn lists_start_alike(one: [Id], other: [Id], count: Int) {
  require are_rising(one), are_rising(other), continues(one, other), continues(other, one)
  require 0 <= count <= min(one.size, other.size)
  claim every i in 0..count { one[i] == other[i] }

  if count > 0 { lists_start_alike(one, other, count - 1) }
}

// Any ids, from a search or a single download, are answered with the same records.
pub fn hand_over_sends_the_same(
  edit one: State,
  edit other: State,
  tx: Tx,
  ids: [Id],
  criteria: Criteria,
) -> Bool fails nothing {
  proved require look_alike(one, other, tx.user_id, tx.now)
  claim result

  access.hand_over(edit one, tx, ids, criteria) == access.hand_over(edit other, tx, ids, criteria)
}

// Any ids from a look are shown in the same way, to a contractor who has downloaded the same.
pub fn look_shows_the_same(
  edit one: State,
  edit other: State,
  tx: Tx,
  ids: [Id],
  criteria: Criteria,
) -> Bool fails nothing {
  proved require look_alike(one, other, tx.user_id, tx.now)
  proved require identical(one.downloads, other.downloads)
  claim result

  shown = access.show(edit one, tx, ids, criteria)
  other_shown = access.show(edit other, tx, ids, criteria)
  proof filter_same(
    ids,
    id => is_match(one, tx.user_id, criteria, id, tx.now),
    id => is_match(other, tx.user_id, criteria, id, tx.now),
  )

  shown == other_shown
}

// Any selection is answered with the same records, and the same unavailable ids.
pub fn selection_gets_the_same(edit one: State, edit other: State, tx: Tx, ids: [Id]) -> Bool
    fails nothing {
  proved require look_alike(one, other, tx.user_id, tx.now)
  claim result

  delivery = access.deliver(edit one, tx, ids)
  other_delivery = access.deliver(edit other, tx, ids)
  spec sent = delivery.boreholes.map(record => record.id)
  spec other_sent = other_delivery.boreholes.map(record => record.id)
  proof same_members_same_list(sent, other_sent)
  delivery == other_delivery
}

proof fn same_members_same_list(one: [Id], other: [Id]) {
  require are_rising(one), are_rising(other), every id: Id { one.has(id) == other.has(id) }
  claim one == other

  lists_start_alike(one, other, min(one.size, other.size))
  prove one.size == other.size
}

// Any page of their own downloads is the same, for a contractor who has downloaded the same.
pub fn own_list_is_the_same(
  one: State,
  other: State,
  contractor: Str,
  cursor: Str,
  limit: Int,
  now: Moment,
) -> Bool fails nothing {
  proved require look_alike(one, other, contractor, now)
  proved require identical(one.downloads, other.downloads)
  claim result

  access.list_downloads(one, contractor, cursor, limit, now)
    == access.list_downloads(other, contractor, cursor, limit, now)
}
