// A slow, plain model of the spec, which calls none of the server's code. It keeps each area as the
// set of its grid points, on a grid that's small enough for boundaries to land on boreholes.
import random

pub const side = 6

pub type Spot = (Int, Int)

// A triangle that isn't flat, and its points.
pub data Shape { corners: List<Spot>, spots: Set<Spot> }

fn twice_area(a: Spot, b: Spot, c: Spot) -> Int {
  (a.0 * (b.1 - c.1) + b.0 * (c.1 - a.1) + c.0 * (a.1 - b.1)).abs()
}

pub fn all_spots() -> List<Spot> { List.filled_by(side * side, i => (i / side, i % side)) }

// A point is in a triangle, or on it, if it splits it into three whose areas add up to the whole.
pub fn draw_shape(edit rng: random.Rng) -> Shape {
  loop {
    corners = List.filled_by(3, _ => (rng.below(side + 2) - 1, rng.below(side + 2) - 1))
    (a, b, c) = (corners[0], corners[1], corners[2])
    whole = twice_area(a, b, c)
    if whole == 0 { continue }

    spots = all_spots().filter(p => {
      twice_area(p, b, c) + twice_area(a, p, c) + twice_area(a, b, p) == whole
    })

    return Shape { corners, spots: Set.of(spots) }
  }
}

// Firms are numbered, and time is counted in whole days.
pub data Deal { firm: Int, spots: Set<Spot>, last_day: Int }
pub data Hole { firm: Int?, spots: Set<Spot> }

pub data Model {
  today: Int = 0,
  deals: Map<Text, Deal> = Map(),
  holes: Map<Text, Hole> = Map(),
  downloaded: Set<(Int, Spot)> = Set(),
}

pub fn Model.licensed(self, firm: Int) -> Set<Spot> {
  var spots = Set<Spot>()
  for _, deal in @deals {
    if deal.firm == firm and @today <= deal.last_day { spots.add_all(deal.spots) }
  }

  for _, hole in @holes {
    if (hole.firm else firm) == firm { spots = spots.difference(hole.spots) }
  }

  spots
}

// Every spot has a borehole with this id.
pub fn id_at(spot: Spot) -> Text { "{spot.0}_{spot.1}" }

// What the step from `before` gives and takes, written as in "acme +0_1 -2_2*".
pub fn Model.listing(self, before: Model, names: [Text]) -> Text {
  var words = List<Text>()
  for firm, name in names {
    (had, has) = (before.licensed(firm), @licensed(firm))
    if had != has { words.push(name) }
    for (sign, spots) in [("+", has.difference(had)), ("-", had.difference(has))] {
      for spot in spots.keys().sorted() {
        words.push("{sign}{id_at(spot)}{if @downloaded.has((firm, spot)) { "*" } else { "" }}")
      }
    }
  }

  words.join(" ")
}
