// Points and polygons. The pot's center is at (0, 0), and y grows downward.

pub const tau = 6.283185307179586

pub data Point { x: F64, y: F64 }

// The point that's so many turns clockwise from the top.
pub fn polar(turns: F64, radius: F64) -> Point {
  Point { x: radius * (turns * tau).sin(), y: -radius * (turns * tau).cos() }
}

pub fn Point.radius(self) -> F64 { (@x * @x + @y * @y).sqrt() }

pub fn Point.squared_distance(self, other: Point) -> F64 {
  (across, down) = (@x - other.x, @y - other.y)
  across * across + down * down
}

pub fn Point.toward(self, other: Point, part: F64) -> Point {
  Point { x: @x + (other.x - @x) * part, y: @y + (other.y - @y) * part }
}

pub fn arc(from: F64, to: F64, radius: F64) -> List<Point> {
  steps = ((to - from).abs() * 90.0).ceil().to_int_clamped(1, 90)
  List.filled_by(steps + 1, step => polar(from + (to - from) * F64(step) / F64(steps), radius))
}

// The part of a convex polygon that's nearer to `own` than to `other`.
pub fn nearer_part(polygon: [Point], own: Point, other: Point) -> List<Point> {
  leads = polygon.map(corner => corner.squared_distance(other) - corner.squared_distance(own))
  var kept = List<Point>()
  for at, corner in polygon {
    next = (at + 1) % polygon.size
    if leads[at] >= 0.0 { kept.push(corner) }
    if (leads[at] >= 0.0) != (leads[next] >= 0.0) {
      kept.push(corner.toward(polygon[next], leads[at] / (leads[at] - leads[next])))
    }
  }

  kept
}

// The same polygon, with corners added so that no side is longer than `longest`.
pub fn subdivided(polygon: [Point], longest: F64) -> List<Point> {
  var corners = List<Point>()
  for at, corner in polygon {
    next = polygon[(at + 1) % polygon.size]
    steps = (corner.squared_distance(next).sqrt() / longest).ceil().to_int_clamped(1, 100)
    for step in 0..steps { corners.push(corner.toward(next, F64(step) / F64(steps))) }
  }

  corners
}
