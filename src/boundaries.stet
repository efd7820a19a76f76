// Every contractor's grants and patches, and the changes that stewards make to them.
import error
import json { Json }
import server/store
import ./grid { Rectangle }
import ./id { Id }
import ./license { Grant, License, Patch }
import ./polygon { Outline, Polygon }

pub data NewGrant { id: Id, contractor: Text, area: Outline, expires_at: Moment }
pub data Trim { grant: Id, keep: Outline }
pub data NewExpiry { grant: Id, expires_at: Moment }
pub data Revocation { grant: Id }
pub data NewPatch { id: Id, contractor: Text? = none, area: Outline }
pub data Restoration { patch: Id }

pub type Change =
  | grant(NewGrant)
  | trim(Trim)
  | set_expiry(NewExpiry)
  | revoke(Revocation)
  | withdraw(NewPatch)
  | restore(Restoration)

pub Change is Json { tag = :member("type") }

// The contractor that the change names, if it names one.
pub fn Change.contractor(self) -> Text? {
  match self {
    :grant(new) => new.contractor
    :withdraw(new) => new.contractor
    :trim(_) | :set_expiry(_) | :revoke(_) | :restore(_) => none
  }
}

data GrantIndexes { contractor: store.Index<Text> }

GrantIndexes is store.Indexes<Id, Grant> {
  fn add_keys(edit self, _id: Id, grant: Grant) { @contractor.add(grant.contractor) }
}

pub type Boundaries {
  pub readonly grants: store.Table<Id, Grant, store.InMemory, GrantIndexes> = store.Table(),
  pub readonly patches: store.Table<Id, Patch> = store.Table(),
}

pub Boundaries is store.Tables

pub fn Boundaries.new() -> Boundaries { Boundaries {} }

pub fn Boundaries.grants_of(self, contractor: Str) -> List<(Id, Grant)> {
  @grants.all_with_key(it => it.contractor, contractor).to_list()
}

pub fn Boundaries.license(self, contractor: Str) -> License {
  grants = @grants.all_with_key(it => it.contractor, contractor).values()
  patches = @patches.all().values().filter(patch => patch.applies_to(contractor))
  License { grants, patches }
}

// Whether any grant is live at just one of these moments.
pub fn Boundaries.has_expiry_between(self, one: Moment, other: Moment) -> Bool {
  @grants.all().any(row => row.read(grant => grant.is_live(one) != grant.is_live(other)))
}

// Returns a rectangle outside which the change makes no difference to anyone.
pub fn Boundaries.apply(edit self, change: Change, now: Moment) -> Rectangle {
  match change {
    :grant(NewGrant { id, contractor, area, expires_at }) => {
      if @grants.has(id) { fail id_taken() }
      check_expiry(expires_at, now)
      @put_grant(id, Grant { contractor, area: Polygon(area), expires_at })
    }
    :trim(Trim { grant: id, keep }) => {
      var grant = @grant(id)
      grant.trims.push(Polygon(keep))
      @put_grant(id, grant)
    }
    :set_expiry(NewExpiry { grant: id, expires_at }) => {
      check_expiry(expires_at, now)
      @put_grant(id, Grant { ..@grant(id), expires_at })
    }
    :revoke(Revocation { grant: id }) => {
      grant = @grant(id)
      @grants.remove(id)
      grant.area.bounds
    }
    :withdraw(NewPatch { id, contractor, area }) => {
      if @patches.has(id) { fail id_taken() }
      patch = Patch { contractor, area: Polygon(area) }
      @patches.insert(id, patch)
      patch.area.bounds
    }
    :restore(Restoration { patch: id }) => {
      patch =
        @patches.get(id) else fail error.bad_request("there's no such patch", code: "unknown_patch")
      @patches.remove(id)
      patch.area.bounds
    }
  }
}

fn Boundaries.put_grant(edit self, id: Id, grant: Grant) -> Rectangle {
  @grants.put(id, grant)
  grant.area.bounds
}

fn Boundaries.grant(self, id: Id) -> Grant {
  @grants.get(id) else fail error.bad_request("there's no such grant", code: "unknown_grant")
}

fn id_taken() -> error.Error { error.conflict("that id is in use", code: "id_taken") }

fn check_expiry(expires_at: Moment, now: Moment) {
  error.check(now < expires_at, "the expiry has to be in the future", code: "already_expired")
}

// Whether any row differs from `before`.
pub fn Boundaries.has_changed(self, before: Boundaries) -> Bool {
  Boundaries { grants, patches } = self
  not (grants.all_changes(before.grants, (_, _, _) => false)
    and patches.all_changes(before.patches, (_, _, _) => false))
}
