// Which boreholes a search asks for: those in its shape that pass every filter that it gives.
import time
import ./borehole { Borehole, Depth, Soil }
import ./grid { whole_grid }
import ./shape { Shape }

pub data Criteria {
  shape: Shape,
  min_depth_cm: Depth? = none,
  soils: Set<Soil>? = none,
  drilled_since: time.Date? = none,
}

pub const any_borehole = Criteria { shape: :window(whole_grid) }

claim every borehole: Borehole { any_borehole.are_met_by(borehole) }

// What `accept` has to find, for claims.
pub spec fn Criteria.are_met_by(self, borehole: Borehole) -> Bool {
  layers = borehole.layers
  @shape.holds(borehole.position)
    and layers[layers.size - 1].bottom_cm >= (@min_depth_cm else 0)
    and borehole.drilled_on >= (@drilled_since else borehole.drilled_on)
    and (if @soils is some(soils) { layers.any(layer => soils.has(layer.soil)) } else { true })
}

pub fn Criteria.accept(self, borehole: Borehole) -> Bool {
  claim result == @are_met_by(borehole)

  if @min_depth_cm is some(depth) and borehole.depth_cm() < depth { return false }
  if @drilled_since is some(day) and borehole.drilled_on < day { return false }
  if @soils is some(soils) and not borehole.layers.any(it => soils.has(it.soil)) { return false }
  @shape.contains(borehole.position)
}
