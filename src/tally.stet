// A district's running totals, from which its summary is made. They hold no position, so a summary
// can't give one away.
import json { Json }
import ./borehole { Layer, Soil }

pub data Tally { boreholes: Int = 0, thickness_cm: Map<Soil, Int> = Map() }

pub fn Tally.add(edit self, layers: [Layer]) { @shift(layers, 1) }

pub fn Tally.remove(edit self, layers: [Layer]) { @shift(layers, -1) }

type Direction = Int where -1 <= it <= 1

fn Tally.shift(edit self, layers: [Layer], by: Direction) {
  @boreholes += by
  var top = 0
  for layer in layers {
    @thickness_cm.get_or_insert(layer.soil, 0) += by * (layer.bottom_cm - top)
    top = layer.bottom_cm
  }
}

// The coarse view of a whole district. One with no boreholes has no depth and no main soil.
pub data Summary { id: Text, name: Text, boreholes: Int, mean_depth_m: Int?, main_soil: Soil? }
pub Summary is Json { writes_null = true }

pub fn Tally.summary(self, id: Str, name: Str) -> Summary {
  if @boreholes == 0 {
    return Summary { id, name, boreholes: 0, mean_depth_m: none, main_soil: none }
  }

  // This goes by the order of `Soil.all`, so a tie doesn't depend on which borehole came first.
  main_soil = Soil.all.min_by(soil => -(@thickness_cm.get(soil) else 0))
  mean_depth_cm = @thickness_cm.values().sum() / @boreholes
  Summary { id, name, boreholes: @boreholes, mean_depth_m: (mean_depth_cm + 50) / 100, main_soil }
}

test "a summary has the mean depth to the nearest meter, and the thickest soil" {
  var tally = Tally {}
  tally.add([Layer { soil: :sand, bottom_cm: 600 }, Layer { soil: :rock, bottom_cm: 1_000 }])
  tally.add([Layer { soil: :clay, bottom_cm: 500 }])
  expect tally.summary("f", "Fatih")
    == Summary { id: "f", name: "Fatih", boreholes: 2, mean_depth_m: 8, main_soil: :sand }

  tally.add([Layer { soil: :clay, bottom_cm: 100 }])
  expect tally.summary("f", "Fatih").main_soil == :clay
}

test "removing a borehole undoes adding it" (kept: List<List<Layer>>, removed: List<Layer>) {
  var with_removal = Tally {}, without = Tally {}
  with_removal.add(removed)
  for layers in kept {
    with_removal.add(layers)
    without.add(layers)
  }

  with_removal.remove(removed)
  expect with_removal.summary("f", "Fatih") == without.summary("f", "Fatih")
}
