import ./finds { Fragment }
import ./fixtures { join, piece, register_of, rim }
import ./groups { groups_in }
import ./joins { Join }

fn count(pieces: [Fragment], joins: [Join] = [], layer: Id? = none) -> Int {
  count_pots(groups_in(register_of(pieces, joins)), layer).pots
}

test "pieces with no rim need one pot for each clay" {
  expect count([]) == 0
  expect count([piece(:body), piece(:base), piece(:chip), piece(:body, clay: 2)]) == 2
  expect count([piece(:body), piece(rim(20, 10))]) == 1
}

test "each circle of rim that's begun needs a pot" {
  expect count([piece(rim(20, 50)), piece(rim(20, 50))]) == 1
  expect count([piece(rim(20, 50)), piece(rim(20, 50)), piece(rim(20, 1))]) == 2
}

test "rims of over half a circle can't share a pot" {
  expect count(List.filled(3, piece(rim(20, 51)))) == 3
}

test "rims more than 2 cm apart are different pots, whatever lies between them" {
  expect count([piece(rim(18, 5)), piece(rim(20, 5))]) == 1
  expect count([piece(rim(18, 5)), piece(rim(21, 5))]) == 2
  expect count(List.filled_by(7, at => piece(rim(14 + at, 5)))) == 3
}

test "a join can raise the count, since it says which pieces go together" {
  pieces = List.filled(6, piece(rim(20, 30)))
  expect count(pieces) == 2
  expect count(pieces, [join(1, 2), join(3, 4), join(5, 6, :probable)]) == 3
}

test "a vessel counts in each of its layers, and once for the whole store" {
  pieces = [piece(rim(20, 60), layer: 1), piece(:body, layer: 2), piece(rim(20, 45), layer: 2)]
  expect count(pieces, layer: 2) == 1
  expect [1, 2, 3].map(layer => count(pieces, [join(1, 2)], layer)) == [1, 2, 0]
  expect count(pieces, [join(1, 2)]) == 2
}

test "an impossible group's pieces count singly, each in its own layer" {
  pieces = [piece(rim(12, 10)), piece(rim(30, 10), layer: 2)]
  expect count(pieces, [join(1, 2)]) == 2
  expect count(pieces, [join(1, 2)], layer: 2) == 1
}

type Wobble = Int where 0 <= it <= 2
type Percent = Int where 1 <= it <= 100
type Width = Int where 10 <= it <= 20
data WholePot { is_gray: Bool, width: Width, breaks: [(Percent, Wobble); 3] }

test "smashing some pots never counts as more pots than were smashed" (smashed: [WholePot?; 5]) {
  var pieces = List<Fragment>()
  for maybe in smashed {
    pot = maybe else continue
    var left = 100
    for (percent, wobble) in pot.breaks {
      share = min(percent, left)
      if share > 0 {
        pieces.push(piece(rim(pot.width + wobble, share), clay: if pot.is_gray { 2 } else { 1 }))
      }

      left -= share
    }
  }

  expect pieces.sum(it => it.rim_share()).ceil_div(1000)
    <= count(pieces)
    <= smashed.count(it => it is not none)
}

test "a loose rim has to agree with all of a vessel's rim to be from the same pot" {
  counts = [17, 18, 20, 21].map(diameter => count([18, 20, diameter].map(it => piece(rim(it, 5))), [
    join(1, 2),
  ]))
  expect counts == [2, 1, 1, 2]
}

test "a chip can't join a complete rim, but the method counts no second pot for it" {
  pieces = [piece(rim(20, 100)), piece(:chip)]
  groups = groups_in(register_of(pieces))
  expect not groups[0].could_merge_with(groups[1])
  expect count(pieces) == 1 and count(pieces, [join(1, 2)]) == 1
}

type NearWidth = Int where 100 <= it <= 180

// README.md's method for one clay's loose rims. It tries every lowest band, and all that could
// follow.
fn slow_count(rims: [finds.Rim]) -> Int {
  var most = 0
  for low in rims {
    for high in rims.filter(it => it.diameter >= low.diameter) {
      band = rims.filter(it => low.diameter <= it.diameter <= high.diameter)
      pots = max(band.sum(it => it.share).ceil_div(1000), band.count(it => it.share > 500))
      most = max(most, pots + slow_count(rims.filter(it => it.diameter > high.diameter + 20)))
    }
  }

  most
}

test "the count is what trying every choice of bands gives" (
  drawn: [(Bool, NearWidth, Percent)?; 9],
) {
  rims = drawn
    .filter_map(it => it)
    .map(((is_gray, diameter, percent)) => (is_gray, finds.Rim { diameter, share: percent * 10 }))
  pieces = rims.map(((is_gray, it)) => piece(:rim(it), clay: if is_gray { 2 } else { 1 }))
  expect count(pieces)
    == [false, true].sum(is_gray => slow_count(rims.filter(it => it.0 == is_gray).map(it => it.1)))
}
