// A borehole's record, which describes the soil beneath one point.
import format
import json { Json }
import time
import ./grid { Point }
import ./id { Id }

pub type Soil = fill | topsoil | peat | clay | silt | sand | gravel | rock

// Centimeters below the surface, down to 20 km.
pub type Depth = Int where 0 <= it <= 2_000_000

pub type Description = Text where it.size <= 500

// A layer begins where the one above it ends, or at the surface.
pub data Layer { soil: Soil, bottom_cm: Depth, description: Description? = none }

pub type Layers = List<Layer>
  where 1 <= it.size <= 200 and go_down(it),
    "must be 1 to 200 layers, each deeper than the one before"

fn go_down(layers: [Layer]) -> Bool {
  var top = 0
  for layer in layers {
    if layer.bottom_cm <= top { return false }
    top = layer.bottom_cm
  }

  true
}

pub data Borehole is Json {
  district: Id,
  position: Point,
  drilled_on: time.Date,
  groundwater_cm: Depth? = none,
  layers: Layers,
}

pub fn Borehole.depth_cm(self) -> Depth { @layers[@layers.size - 1].bottom_cm }

// A borehole with its id, as clients send and receive it.
pub data Record is Json { id: Id, borehole: format.Flat<Borehole> }

// What a look shows of a borehole. It has no layers, so it isn't a download.
pub data Sighting is Json {
  id: Id,
  district: Id,
  position: Point,
  drilled_on: time.Date,
  depth_cm: Depth,
  downloaded: Bool,
}
