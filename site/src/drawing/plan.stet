// Lays a group out as a pot that's seen from above. Each rim piece takes its true share of the
// circle. The other pieces' shapes are made up, and are placed near the pieces that they join.
import random
import ../rules/finds { Fragment, Id }
import ../rules/groups { Group }
import ../rules/joins { Pair }
import ../rules/measures { full_circle }
import ./geometry { Point, arc, nearer_part, polar, subdivided }

pub const rim_radius = 150.0
pub const wall_radius = 120.0

// The share of the circle that's left between rim pieces that aren't known to touch, given room.
const widest_gap = 0.05

// Points that are this many turns apart spread evenly, as a sunflower's seeds do.
const golden_turn = 0.381966

pub data Sherd { piece: Fragment, center: Point, outline: List<Point> }

type Neighbors = Map<Id, List<Id>>

pub fn lay_out(group: Group) -> Map<Id, Sherd> {
  neighbors = neighbors_in(group)
  rim = lay_out_rim(along_joins(group.pieces.filter(it => it.part is :rim(_)), neighbors), group)
  wall = lay_out_wall(group.pieces.filter(it => it.part is not :rim(_)), rim, neighbors)
  Map.of(rim + wall, sherd => (sherd.piece.id, sherd))
}

fn neighbors_in(group: Group) -> Neighbors {
  var found = Map.of(group.pieces, it => (it.id, List<Id>()))
  for join in group.joins {
    found[join.pair.first].push(join.pair.second)
    found[join.pair.second].push(join.pair.first)
  }

  found
}

// Orders the pieces so that each run of joined rim pieces is walked from one of its ends.
fn along_joins(pieces: [Fragment], neighbors: Neighbors) -> List<Fragment> {
  var left = Map.of(pieces, it => (it.id, it))
  var ordered = List<Fragment>()
  while left.keys().min_by(id => neighbors[id].count(other => left.has(other))) is some(end) {
    var next = some(end)
    while next is some(id) and left.swap_remove(id) is some(piece) {
      ordered.push(piece)
      next = neighbors[id].first_where(other => left.has(other))
    }
  }

  ordered
}

fn lay_out_rim(pieces: [Fragment], group: Group) -> List<Sherd> {
  touches_next = List.filled_by(pieces.size, at => {
    pair = Pair.between(pieces[at].id, pieces[(at + 1) % pieces.size].id)
    at + 1 < pieces.size and group.joins.any(it => it.pair == pair and it.certainty == :physical)
  })

  gap_count = max(touches_next.count(touches => not touches), 1)
  gap = min(turns(full_circle - group.rim_total()) / F64(gap_count), widest_gap)

  var from = -(turns(group.rim_total()) + gap * F64(gap_count - 1)) / 2.0
  var sherds = List<Sherd>()
  for at, piece in pieces {
    to = from + turns(piece.rim_share())
    center = polar((from + to) / 2.0, (rim_radius + wall_radius) / 2.0)
    outline = broken(arc(from, to, rim_radius) + arc(to, from, wall_radius))
    sherds.push(Sherd { piece, center, outline })
    from = if touches_next[at] { to } else { to + gap }
  }

  sherds
}

fn turns(share: Int) -> F64 { F64(share) / F64(full_circle) }

// Cuts the wall into more cells than there are pieces, since some of a pot is nearly always
// missing.
fn lay_out_wall(pieces: [Fragment], rim: [Sherd], neighbors: Neighbors) -> List<Sherd> {
  first = pieces.first() else return []
  seats = scatter(max(9, pieces.size * 5 / 4 + 1), first.id)
  var seating = Seating {
    seats,
    pieces: List.filled_by(seats.size, at => pieces.get(at)),
    places: Map.of(rim, it => (it.piece.id, it.center)),
  }

  for at, piece in pieces { seating.places[piece.id] = seats[at] }
  seating.improve(neighbors)

  pieces.map(piece => {
    center = seating.places[piece.id]
    var cell = arc(0.0, 1.0, wall_radius)
    for other in seats { cell = nearer_part(cell, center, other) }
    Sherd { piece, center, outline: broken(cell) }
  })
}

fn scatter(count: Int, seed: Int) -> List<Point> {
  var chance = random.new(seed)
  start = chance.float()
  List.filled_by(count, at => {
    reach = 0.84 * ((F64(at) + 0.05) / F64(count)).sqrt()
    polar(start + F64(at) * golden_turn + chance.float() * 0.4 / F64(count), wall_radius * reach)
  })
}

// Which piece is in each seat, and where every piece is, including those on the rim.
data Seating { seats: List<Point>, pieces: List<Fragment?>, places: Map<Id, Point> }

// Swaps two seats' pieces wherever that shortens the joins. A few rounds are enough for a sketch.
fn Seating.improve(edit self, neighbors: Neighbors) {
  for _ in 0..4 {
    for b in 0..@seats.size {
      for a in 0..b {
        before = @strain(a, neighbors) + @strain(b, neighbors)
        @swap(a, b)
        if @strain(a, neighbors) + @strain(b, neighbors) >= before { @swap(a, b) }
      }
    }
  }
}

fn Seating.swap(edit self, a: Int, b: Int) {
  @pieces.swap(a, b)
  for seat in [a, b] {
    if @pieces[seat] is some(piece) { @places[piece.id] = @seats[seat] }
  }
}

// How far a seat's piece is from those that it joins. A base is also drawn to the middle.
fn Seating.strain(self, seat: Int, neighbors: Neighbors) -> F64 {
  piece = @pieces[seat] else return 0.0
  here = @seats[seat]
  pull_to_middle = if piece.part == :base { 20.0 * here.radius() * here.radius() } else { 0.0 }
  pull_to_middle + neighbors[piece.id].sum(other => here.squared_distance(@places[other]))
}

// Roughens an outline. A point's shift depends only on where it is, so neighbors still fit each
// other, and it fades to nothing at the lip, so the shares stay true.
fn broken(outline: [Point]) -> List<Point> {
  subdivided(outline, 6.0).map(point => {
    (x, y) = (point.x, point.y)
    depth = ((rim_radius - point.radius()) / 12.0).clamp(0.0, 1.0)
    across = 2.6 * (y * 0.11 + x * 0.04).sin() + 1.0 * (y * 0.37 - x * 0.21).sin()
    down = 2.6 * (x * 0.10 - y * 0.05).cos() + 1.0 * (x * 0.33 + y * 0.19).sin()
    Point { x: x + across * depth, y: y + down * depth }
  })
}
