import time
import ./borehole { Layer, Soil }

type Pick = Int where 0 <= it <= 2
type Thickness = Int where 1 <= it <= 400

// Adds or corrects one of three boreholes, in one of three districts that cover the same ground.
data Step { borehole: Pick, district: Pick, top: (Soil, Thickness), below: List<(Soil, Thickness)> }

fn Step.strata(self) -> List<(Soil, Thickness)> { [@top] + @below.first_items(199) }

fn Step.to_borehole(self) -> Borehole {
  var layers = List<Layer>(), depth = 0
  for (soil, thickness) in @strata() {
    depth += thickness
    layers.push(Layer { soil, bottom_cm: depth })
  }

  drilled_on = time.date(Moment.epoch())
  Borehole { district: "{@district}", position: Point { x: 0, y: 0 }, drilled_on, layers }
}

// Works a summary out afresh from a district's boreholes, with no running totals.
fn plain_summary(id: Str, boreholes: [Step]) -> Summary {
  var summary = Summary {
    id,
    name: "Fatih",
    boreholes: boreholes.size,
    mean_depth_m: none,
    main_soil: none,
  }

  if boreholes.is_empty() { return summary }

  strata = boreholes.flat_map(step => step.strata())
  summary.mean_depth_m = strata.sum(it => Int(it.1)).mul_div(1, 100 * boreholes.size, :half_up)

  var greatest = 0
  for soil in Soil.all {
    thickness = strata.filter(it => it.0 == soil).sum(it => Int(it.1))
    if thickness > greatest { (greatest, summary.main_soil) = (thickness, some(soil)) }
  }

  summary
}

test "after any corrections, a summary is of the boreholes that its district has now" (
  steps: List<Step>,
) {
  var survey = Survey(), latest = Map<Int, Step>()
  boundary = Polygon([(0, 0), (9, 0), (0, 9)])
  for i in 0..3 {
    survey.put_district("{i}", District { name: "Fatih", boundary })
  }

  for step in steps {
    survey.put_borehole("{step.borehole}", step.to_borehole())
    latest[step.borehole] = step
    expected = List.filled_by(3, i => {
      plain_summary("{i}", latest.values().filter(it => it.district == i))
    })

    expect survey.summaries(boundary.bounds) == expected
  }
}
