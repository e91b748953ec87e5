fn followed_by(saves: SaveTrail, first: Stamp, count: Int) -> SaveTrail {
  var later = copy saves
  for stamp in first..first + count { later.add(stamp) }
  later
}

test "a save is left out if another tab went on from before it, and never if from after it" {
  shared = followed_by(SaveTrail(), 0, each(0..45))
  own = followed_by(shared, 100, each(1, 2, 3))
  for count in 1..45 {
    expect not followed_by(own, 200, count).leave_out(own)
    if count < most_kept { expect followed_by(shared, 200, count).leave_out(own) }
  }

  expect not SaveTrail().leave_out(own) and not own.leave_out(SaveTrail())
}
