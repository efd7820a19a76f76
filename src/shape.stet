// The ground that a search covers. Every shape includes its boundary.
import ./corridor { Corridor }
import ./grid { Point, Rectangle }
import ./polygon { Polygon }

pub type Shape = window(Rectangle) | area(Polygon) | corridor(Corridor)

// What `contains` has to find, for claims.
pub spec fn Shape.holds(self, point: Point) -> Bool {
  match self {
    :window(it) => it.min_x <= point.x <= it.max_x and it.min_y <= point.y <= it.max_y
    :area(polygon) => polygon.contains(point)
    :corridor(corridor) => corridor.holds(point)
  }
}

pub fn Shape.contains(self, point: Point) -> Bool {
  claim result == @holds(point)

  match self {
    :window(rectangle) => rectangle.contains(point)
    :area(polygon) => polygon.contains(point)
    :corridor(corridor) => corridor.contains(point)
  }
}

pub fn Shape.bounds(self) -> Rectangle {
  claim every point: Point {
    if @contains(point) { result.contains(point) }
  }

  match self {
    :window(rectangle) => rectangle
    :area(polygon) => polygon.bounds
    :corridor(corridor) => corridor.bounds
  }
}
