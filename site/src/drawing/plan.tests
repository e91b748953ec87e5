import ../rules/fixtures { join, piece, register_of, rim }
import ../rules/groups { groups_in }

// Where a rim piece's lip begins and ends, in degrees clockwise from the top.
fn lip_degrees(sherd: Sherd) -> (Int, Int) {
  lip = sherd.outline.filter(it => it.radius() > rim_radius - 0.001)
  degrees =
    lip.map(it => (it.x.atan2(-it.y) * 360.0 / geometry.tau).round().to_int_clamped(-180, 180))
  (degrees[0], degrees[degrees.size - 1])
}

test "rim pieces take their shares of the circle, and touch only if they physically join" {
  pieces = [piece(rim(20, 25)), piece(rim(20, 10)), piece(rim(20, 20))]
  sherds = lay_out(groups_in(register_of(pieces, [join(1, 2), join(1, 3, :probable)]))[0])
  expect [2, 1, 3].map(id => lip_degrees(sherds[id])) == [(-108, -72), (-72, 18), (36, 108)]
}

test "a whole rim closes, even if its joins are only probable" {
  pieces = [piece(rim(20, 25)), piece(rim(20, 75))]
  sherds = lay_out(groups_in(register_of(pieces, [join(1, 2, :probable)]))[0])
  expect [1, 2].map(id => lip_degrees(sherds[id])) == [(-180, -90), (-90, 180)]
}

test "every other piece has a place of its own inside the rim, with the base in the middle" {
  count = each(2, 9, 40)
  pieces = List.filled(count - 1, piece(:body)) + [piece(:base)]
  sherds = lay_out(
    groups_in(register_of(pieces, List.filled_by(count - 1, at => join(at + 1, at + 2))))[0]
  )
  expect sherds.size == count and sherds[count].center.radius() < 10.0
  for id, sherd in sherds {
    expect sherd.center.radius() < wall_radius
    expect sherds.all(
      (other, it) => other == id or it.center.squared_distance(sherd.center) > 100.0
    )
  }
}
