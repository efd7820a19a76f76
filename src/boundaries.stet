// Every contractor's grants and patches, and the changes that stewards make to them.
import error
import json { Json }
import server/store
import ./grid { Point, Rectangle }
import ./id { Id }
import ./license { Grant, License, Patch }
import ./polygon { encloses, is_polygon, Outline, Polygon }

pub data NewGrant { id: Id, contractor: Text, area: Outline, expires_at: Moment }
pub data Trim { grant: Id, keep: Outline }
pub data NewExpiry { grant: Id, expires_at: Moment }
pub data Revocation { grant: Id }
pub data NewPatch { id: Id, contractor: Text? = none, area: Outline }
pub data Restoration { patch: Id }

pub type Change =
  | grant(NewGrant)
  | trim(Trim)
  | set_expiry(NewExpiry)
  | revoke(Revocation)
  | withdraw(NewPatch)
  | restore(Restoration)

pub Change is Json { tag = :member("type") }

// The contractor that the change names, if it names one.
pub fn Change.contractor(self) -> Text? {
  match self {
    :grant(new) => new.contractor
    :withdraw(new) => new.contractor
    :trim(_) | :set_expiry(_) | :revoke(_) | :restore(_) => none
  }
}

// The change's type, and the grant or patch that it's to. Changes that share these are counted
// together, so it makes no difference how an outline was written. The types' names are saved.
fn Change.key(self) -> (Text, Id) {
  match self {
    :grant(new) => ("grant", new.id)
    :trim(trim) => ("trim", trim.grant)
    :set_expiry(new) => ("set_expiry", new.grant)
    :revoke(revocation) => ("revoke", revocation.grant)
    :withdraw(new) => ("withdraw", new.id)
    :restore(restoration) => ("restore", restoration.patch)
  }
}

data GrantIndexes { contractor: store.Index<Text> }

GrantIndexes is store.Indexes<Id, Grant> {
  fn add_keys(edit self, _id: Id, grant: Grant) { @contractor.add(grant.contractor) }
}

pub type Boundaries {
  pub readonly grants: store.Table<Id, Grant, store.InMemory, GrantIndexes> = store.Table(),
  pub readonly patches: store.Table<Id, Patch> = store.Table(),

  // How many changes have been made with each key. A row outlasts its grant or patch, whose id may
  // be used again.
  pub readonly counts: store.Table<(Text, Id), Int> = store.Table(),
}

pub Boundaries is store.Tables

pub fn Boundaries.new() -> Boundaries { Boundaries {} }

fn Boundaries.times_made(self, change: Change) -> Int { @counts.get(change.key()) else 0 }

// How many times the approvals of this change have been ended, either by making one of its type to
// its grant or patch, or by revoking its grant.
pub fn Boundaries.times_ended(self, change: Change) -> Int {
  @times_made(change) + match change {
    :trim(Trim { grant, .. }) | :set_expiry(NewExpiry { grant, .. }) => {
      @times_made(:revoke(Revocation { grant }))
    }
    :grant(_) | :revoke(_) | :withdraw(_) | :restore(_) => 0
  }
}

// Whether the change is to a grant or a patch that's there already.
spec fn Boundaries.have_target_of(self, change: Change) -> Bool {
  match change {
    :trim(trim) => @grants.row(trim.grant) is not none
    :set_expiry(new) => @grants.row(new.grant) is not none
    :revoke(revocation) => @grants.row(revocation.grant) is not none
    :restore(restoration) => @patches.row(restoration.patch) is not none
    :grant(_) | :withdraw(_) => false
  }
}

pub fn Boundaries.grants_of(self, contractor: Str) -> List<(Id, Grant)> {
  @grants.all_with_key(it => it.contractor, contractor).to_list()
}

// Who may see what, in terms of the stored rows. These are written from the spec, and share only
// `Polygon.contains` with the code that they judge.
pub spec fn Boundaries.allow(self, contractor: Str, point: Point, now: Moment) -> Bool {
  @have_granted(contractor, point, now) and not @have_withdrawn(contractor, point)
}

pub spec fn Boundaries.have_granted(self, contractor: Str, point: Point, now: Moment) -> Bool {
  any id: Id {
    @grants.row(id) is some(grant) and holds(grant, contractor, point) and now < grant.expires_at
  }
}

spec fn Boundaries.have_withdrawn(self, contractor: Str, point: Point) -> Bool {
  any id: Id {
    @patches.row(id) is some(patch) and excludes(patch, contractor, point)
  }
}

spec fn holds(grant: Grant, contractor: Str, point: Point) -> Bool {
  grant.contractor == contractor
    and grant.area.contains(point)
    and every trim in grant.trims { trim.contains(point) }
}

spec fn excludes(patch: Patch, contractor: Str, point: Point) -> Bool {
  (patch.contractor else contractor) == contractor and patch.area.contains(point)
}

pub fn Boundaries.license(self, contractor: Str) -> License {
  claim every point: Point, now: Moment {
    result.covers(point, now) == @allow(contractor, point, now)
  }

  License { grants: @grants_to(contractor), patches: @patches_from(contractor) }
}

pub fn Boundaries.grants_to(self, contractor: Str) -> List<Grant> {
  claim every point: Point, now: Moment {
    result.any(grant => grant.covers(point, now)) == @have_granted(contractor, point, now)
  }

  rows = @grants_of(contractor)

  prove every id: Id {
    if @grants.row(id) is some(grant) and grant.contractor == contractor { rows.has((id, grant)) }
  }

  rows.map(((_, grant)) => grant)
}

fn Boundaries.patches_from(self, contractor: Str) -> List<Patch> {
  claim every point: Point {
    result.any(patch => patch.area.contains(point)) == @have_withdrawn(contractor, point)
  }

  @patches.all().values().filter(patch => patch.applies_to(contractor))
}

pub spec fn Boundaries.have_same_live_grants(self, one: Moment, other: Moment) -> Bool {
  every id: Id {
    if @grants.row(id) is some(grant) { (one < grant.expires_at) == (other < grant.expires_at) }
  }
}

// Whether any grant is live at just one of these moments.
pub fn Boundaries.has_expiry_between(self, one: Moment, other: Moment) -> Bool {
  claim result == not @have_same_live_grants(one, other)

  @grants.all().any(row => row.read(grant => grant.is_live(one) != grant.is_live(other)))
}

// What `allow` would say once the change had been made. This is README.md's table of changes.
pub spec fn Boundaries.would_allow(
  self,
  change: Change,
  contractor: Str,
  point: Point,
  at: Moment,
) -> Bool {
  @would_grant(change, contractor, point, at) and not @would_withdraw(change, contractor, point)
}

pub spec fn Boundaries.would_grant(
  self,
  change: Change,
  contractor: Str,
  point: Point,
  at: Moment,
) -> Bool {
  is_added = change is :grant(new)
    and new.contractor == contractor
    and at < new.expires_at
    and encloses(new.area, point)

  is_added or any id: Id {
    @grants.row(id) is some(grant) and holds(grant, contractor, point) and match change {
      :trim(trim) if trim.grant == id => at < grant.expires_at and encloses(trim.keep, point)
      :set_expiry(new) if new.grant == id => at < new.expires_at
      :revoke(revocation) if revocation.grant == id => false
      else => at < grant.expires_at
    }
  }
}

spec fn Boundaries.would_withdraw(self, change: Change, contractor: Str, point: Point) -> Bool {
  is_added = change is :withdraw(new)
    and (new.contractor else contractor) == contractor
    and encloses(new.area, point)

  is_added or any id: Id {
    @patches.row(id) is some(patch)
      and excludes(patch, contractor, point)
      and not (change is :restore(restoration) and restoration.patch == id)
  }
}

// Whether the point is licensed both before and just after the change, but would be for less long.
pub spec fn Boundaries.would_cut_short(
  self,
  change: Change,
  contractor: Str,
  point: Point,
  now: Moment,
) -> Bool {
  @allow(contractor, point, now)
    and @would_allow(change, contractor, point, now)
    and any at: Moment {
      @allow(contractor, point, at) and not @would_allow(change, contractor, point, at)
    }
}

// Whether the change's ids, outline and expiry are all fit for it to be made.
pub spec fn Boundaries.accept(self, change: Change, now: Moment) -> Bool {
  match change {
    :grant(new) => @grants.row(new.id) is none and now < new.expires_at and is_polygon(new.area)
    :trim(trim) => @grants.row(trim.grant) is not none and is_polygon(trim.keep)
    :set_expiry(new) => @grants.row(new.grant) is not none and now < new.expires_at
    :revoke(revocation) => @grants.row(revocation.grant) is not none
    :withdraw(new) => @patches.row(new.id) is none and is_polygon(new.area)
    :restore(restoration) => @patches.row(restoration.patch) is not none
  }
}

// Returns a rectangle outside which the change makes no difference to anyone.
pub fn Boundaries.apply(edit self, change: Change, now: Moment) -> Rectangle {
  claim succeeds == (old self).accept(change, now)
  claim if fails { identical(self, old self) }
  claim if succeeds { @times_ended(change) == (old self).times_ended(change) + 1 }
  claim if succeeds {
    every contractor: Text, point: Point, at: Moment {
      @allow(contractor, point, at) == (old self).would_allow(change, contractor, point, at)
    }
  }

  claim if succeeds {
    every contractor: Text, point: Point, at: Moment {
      if not result.contains(point) {
        @allow(contractor, point, at) == (old self).allow(contractor, point, at)
      }
    }
  }

  // The same two hold of the grants alone, which is what pins a borehole.
  claim if succeeds {
    every contractor: Text, point: Point {
      is_granted = @have_granted(contractor, point, now)
      is_granted == (old self).would_grant(change, contractor, point, now)
        and (result.contains(point)
          or is_granted == (old self).have_granted(contractor, point, now))
    }
  }

  // No approval outlasts its grant or patch, so none can reach a later one with the same id.
  claim every other: Change {
    if (old self).have_target_of(other) and not @have_target_of(other) {
      @times_ended(other) > (old self).times_ended(other)
    }
  }

  // Taking ground away never gives anyone anything.
  claim if succeeds and change is :trim(_) | :revoke(_) | :withdraw(_) {
    every contractor: Text, point: Point, at: Moment {
      if @allow(contractor, point, at) { (old self).allow(contractor, point, at) }
    }
  }

  // Nobody gets ground from another contractor's grant.
  claim if succeeds and change is :grant(new) {
    every contractor: Text, point: Point, at: Moment {
      if contractor != new.contractor {
        @allow(contractor, point, at) == (old self).allow(contractor, point, at)
      }
    }
  }

  // Withdrawn ground is closed, whatever grants cover it.
  claim if succeeds and change is :withdraw(new) {
    every contractor: Text, point: Point, at: Moment {
      if @allow(contractor, point, at) and encloses(new.area, point) {
        new.contractor is some(named) and named != contractor
      }
    }
  }

  reach = match change {
    :grant(NewGrant { id, contractor, area, expires_at }) => {
      if @grants.has(id) { fail id_taken() }
      check_expiry(expires_at, now)
      @put_grant(id, Grant { contractor, area: Polygon(area), expires_at })
    }
    :trim(Trim { grant: id, keep }) => {
      var grant = @grant(id)
      grant.trims.push(Polygon(keep))
      @put_grant(id, grant)
    }
    :set_expiry(NewExpiry { grant: id, expires_at }) => {
      check_expiry(expires_at, now)
      @put_grant(id, Grant { ..@grant(id), expires_at })
    }
    :revoke(Revocation { grant: id }) => {
      grant = @grant(id)
      @grants.remove(id)
      grant.area.bounds
    }
    :withdraw(NewPatch { id, contractor, area }) => {
      if @patches.has(id) { fail id_taken() }
      patch = Patch { contractor, area: Polygon(area) }
      @patches.insert(id, patch)
      patch.area.bounds
    }
    :restore(Restoration { patch: id }) => {
      patch =
        @patches.get(id) else fail error.bad_request("there's no such patch", code: "unknown_patch")
      @patches.remove(id)
      patch.area.bounds
    }
  }

  @counts.put(change.key(), @times_made(change) + 1)
  reach
}

fn Boundaries.put_grant(edit self, id: Id, grant: Grant) -> Rectangle {
  @grants.put(id, grant)
  grant.area.bounds
}

fn Boundaries.grant(self, id: Id) -> Grant {
  @grants.get(id) else fail error.bad_request("there's no such grant", code: "unknown_grant")
}

fn id_taken() -> error.Error { error.conflict("that id is in use", code: "id_taken") }

fn check_expiry(expires_at: Moment, now: Moment) {
  error.check(now < expires_at, "the expiry has to be in the future", code: "already_expired")
}

pub spec fn Boundaries.have_same_rows(self, other: Boundaries) -> Bool {
  (every key: (Text, Id) { @counts.row(key) == other.counts.row(key) }) and every id: Id {
    identical(@grants.row(id), other.grants.row(id))
      and identical(@patches.row(id), other.patches.row(id))
  }
}

// Whether any row differs from `before`.
pub fn Boundaries.has_changed(self, before: Boundaries) -> Bool {
  Boundaries { grants, patches, counts } = self
  not (grants.all_changes(before.grants, (_, _, _) => false)
    and patches.all_changes(before.patches, (_, _, _) => false)
    and counts.all_changes(before.counts, (_, _, _) => false))
}
