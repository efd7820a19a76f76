// Which ground a contractor is licensed for.
import ./grid { Point }
import ./polygon { Polygon }

// An area that's granted under a contract. Each trim keeps only the part that's inside it. The
// trims are kept as they were drawn, since the corners of the overlap may lie off the grid.
pub data Grant { contractor: Text, area: Polygon, trims: List<Polygon> = [], expires_at: Moment }

pub fn Grant.is_live(self, now: Moment) -> Bool { now < @expires_at }

pub fn Grant.covers(self, point: Point, now: Moment) -> Bool {
  @is_live(now) and @area.contains(point) and @trims.all(trim => trim.contains(point))
}

// Ground that's withdrawn from one contractor, or from all of them if `contractor` is none.
pub data Patch { contractor: Text?, area: Polygon }

pub fn Patch.applies_to(self, contractor: Str) -> Bool {
  if @contractor is some(only) { only == contractor } else { true }
}

// One contractor's grants, and the patches that are withdrawn from them.
pub data License { grants: List<Grant>, patches: List<Patch> }

// Polygons include their boundaries, so a grant's boundary is inside and a patch's is excluded.
pub fn License.covers(self, point: Point, now: Moment) -> Bool {
  // No grant can open any part of a patch, not even its boundary.
  claim if any patch in @patches { patch.area.has_on_boundary(point) } { not result }

  // Nobody is shut out of their own boundary.
  claim if @patches.is_empty() and any grant in @grants {
    now < grant.expires_at and grant.trims.is_empty() and grant.area.has_on_boundary(point)
  } {
    result
  }

  @grants.any(grant => grant.covers(point, now))
    and not @patches.any(patch => patch.area.contains(point))
}

// Whether both licenses cover the point now, and this one will stop covering it first.
pub fn License.ends_before(self, other: License, point: Point, now: Moment) -> Bool {
  claim result
    == (@covers(point, now)
      and other.covers(point, now)
      and any at: Moment { other.covers(point, at) and not @covers(point, at) })

  // A grant covers a point at every moment before its expiry, and patches never expire. So this
  // license first lacks the point at `end`, and the other outlasts it just if it has the point
  // then.
  end = @granted_until(point, now)
  now < end and other.covers(point, end) and @covers(point, now)
}

// The latest expiry among the unexpired grants that cover the point, or `now` if there are none.
fn License.granted_until(self, point: Point, now: Moment) -> Moment {
  claim now <= result
  claim every at: Moment {
    if now <= at {
      (at < result) == @grants.any(grant => grant.covers(point, at))
    }
  }

  var end = now
  for grant in @grants {
    // A grant that's still live at `end` expires later. One that isn't couldn't raise `end`, and
    // this skips it without testing its outlines.
    if grant.covers(point, end) { end = grant.expires_at }
  }

  end
}
