import random
import ./finds { Fragment }
import ./fixtures { bowl, cup, jar, join, piece, register_of, rim }
import ./groups { groups_in }
import ./joins { Join }

fn count(pieces: [Fragment], joins: [Join] = [], layer: Id? = none) -> Int {
  count_pots(groups_in(register_of(pieces, joins)), layer).pots
}

test "pieces with no rim need one pot for each clay" {
  expect count([]) == 0
  expect count([piece(:body), piece(:base), piece(:chip), piece(:body, clay: 2)]) == 2
  expect count([piece(:body), piece(rim(20, 10))]) == 1
}

test "each circle of rim that's begun needs a pot" {
  expect count([piece(rim(20, 50)), piece(rim(20, 50))]) == 1
  expect count([piece(rim(20, 50)), piece(rim(20, 50)), piece(rim(20, 1))]) == 2
}

test "rims of over half a circle can't share a pot" {
  expect count(List.filled(3, piece(rim(20, 51)))) == 3
}

test "rims more than 2 cm apart are different pots, whatever lies between them" {
  expect count([piece(rim(18, 5)), piece(rim(20, 5))]) == 1
  expect count([piece(rim(18, 5)), piece(rim(21, 5))]) == 2
  expect count(List.filled_by(7, at => piece(rim(14 + at, 5)))) == 3
}

test "a join can raise the count, since it says which pieces go together" {
  pieces = List.filled(6, piece(rim(20, 30)))
  expect count(pieces) == 2
  expect count(pieces, [join(1, 2), join(3, 4), join(5, 6, :probable)]) == 3
}

test "a vessel counts in each of its layers, and once for the whole store" {
  pieces = [piece(rim(20, 60), layer: 1), piece(:body, layer: 2), piece(rim(20, 45), layer: 2)]
  expect count(pieces, layer: 2) == 1
  expect [1, 2, 3].map(layer => count(pieces, [join(1, 2)], layer)) == [1, 2, 0]
  expect count(pieces, [join(1, 2)]) == 2
}

test "an impossible group's pieces count singly, each in its own layer" {
  pieces = [piece(rim(12, 10)), piece(rim(30, 10), layer: 2)]
  expect count(pieces, [join(1, 2)]) == 2
  expect count(pieces, [join(1, 2)], layer: 2) == 1
}

test "a bowl and a jar are two pots, and a rim with no form is a third only if it fits neither" {
  (a, b) = (piece(rim(20, 10), form: bowl), piece(rim(20, 10), form: jar))
  too_wide = piece(:rim(finds.Rim { diameter: 221, share: 100 }))
  expect count([a, b, piece(rim(20, 10))]) == 2
  expect count([a, b, piece(rim(22, 10))]) == 2
  expect count([a, b, too_wide]) == 3
  expect count([a, piece(rim(20, 10)), too_wide]) == 2
}

test "a band for all forms is taken when it needs more pots than the forms' own bands" {
  formless = piece(rim(20, 60))
  expect count([piece(rim(20, 60), form: bowl), piece(rim(20, 10), form: jar), formless, formless])
    == 3
}

test "a form with no measured rim needs a pot, which any rim with no form may be from" {
  base = piece(:base, form: jar)
  expect [none, bowl, jar].map(form => count([base, piece(rim(20, 10), form: form)])) == [1, 2, 1]
  expect count([base, piece(:body, form: bowl), piece(:chip, form: cup), piece(:body)]) == 3
}

test "a vessel counts with its form, and an impossible group's pieces each with their own" {
  pieces = [
    piece(rim(20, 10)),
    piece(:base, form: jar),
    piece(rim(30, 10), form: bowl),
    piece(rim(30, 10)),
  ]
  expect count(pieces) == 2
  expect count(pieces, [join(1, 2), join(2, 3)]) == 2
  expect count(pieces, [join(2, 4)]) == 3
}

type Wobble = Int where 0 <= it <= 2
type Percent = Int where 1 <= it <= 100
type Width = Int where 10 <= it <= 20
type FewForm = Int where 1 <= it <= 3
data WholePot { is_gray: Bool, form: FewForm, width: Width, breaks: [(Percent, Wobble, Bool); 3] }

test "smashing some pots never counts as more pots than were smashed" (smashed: [WholePot?; 5]) {
  var pieces = List<Fragment>()
  for maybe in smashed {
    pot = maybe else continue
    var left = 100
    for (percent, wobble, shows_form) in pot.breaks {
      share = min(percent, left)
      part = if share > 0 { rim(pot.width + wobble, share) } else { finds.Part.body }
      form: Id? = if shows_form { pot.form } else { none }
      pieces.push(piece(part, clay: if pot.is_gray { 2 } else { 1 }, form: form))
      left -= share
    }
  }

  expect pieces.sum(it => it.rim_share()).ceil_div(1000)
    <= count(pieces)
    <= smashed.count(it => it is not none)
}

test "a loose rim has to agree with all of a vessel's rim to be from the same pot" {
  counts = [17, 18, 20, 21].map(diameter => count([18, 20, diameter].map(it => piece(rim(it, 5))), [
    join(1, 2),
  ]))
  expect counts == [2, 1, 1, 2]
}

test "a chip can't join a complete rim, but the method counts no second pot for it" {
  pieces = [piece(rim(20, 100)), piece(:chip)]
  groups = groups_in(register_of(pieces))
  expect not groups[0].could_merge_with(groups[1])
  expect count(pieces) == 1 and count(pieces, [join(1, 2)]) == 1
}

type NearWidth = Int where 100 <= it <= 180

// README.md's method for one clay's loose rims. It tries every lowest band, and all that could
// follow.
fn slow_count(rims: [finds.Rim]) -> Int {
  var most = 0
  for low in rims {
    for high in rims.filter(it => it.diameter >= low.diameter) {
      band = rims.filter(it => low.diameter <= it.diameter <= high.diameter)
      pots = max(band.sum(it => it.share).ceil_div(1000), band.count(it => it.share > 500))
      most = max(most, pots + slow_count(rims.filter(it => it.diameter > high.diameter + 20)))
    }
  }

  most
}

test "the count is what trying every choice of bands gives" (
  drawn: [(Bool, NearWidth, Percent)?; 9],
) {
  rims = drawn
    .filter_map(it => it)
    .map(((is_gray, diameter, percent)) => (is_gray, finds.Rim { diameter, share: percent * 10 }))
  pieces = rims.map(((is_gray, it)) => piece(:rim(it), clay: if is_gray { 2 } else { 1 }))
  expect count(pieces)
    == [false, true].sum(is_gray => slow_count(rims.filter(it => it.0 == is_gray).map(it => it.1)))
}

// A lot of one clay, as the slow count sees it. Its pot's size is from `least` to `most`.
data Slip { form: Id?, least: Int, most: Int, rim: Int }

// Tries every lowest band, for all forms or for one, and all that could lie above it. Where forms
// have their own bands, it tries every size at which they could give way to a band for all forms.
fn slow_count_by_form(slips: [Slip], edit known: Map<List<Slip>, Int>) -> Int {
  if known.get(slips.list()) is some(pots) { return pots }
  var most = 0
  for to in Set.of(slips.map(it => it.most)) {
    (low, high) = (slips.filter(it => it.most <= to), slips.filter(it => it.least > to))
    var by_form = 0
    for form in Set.of(low.filter_map(it => it.form)) {
      alone = low.filter(it => it.form == form).map(it => Slip { ..it, form: none })
      by_form += slow_count_by_form(alone, edit known)
    }

    together = max(1, max(low.sum(it => it.rim).ceil_div(1000), low.count(it => it.rim > 500)))
    most = max(most, max(together, by_form) + slow_count_by_form(high, edit known))
  }

  known[slips.list()] = most
  most
}

test "with forms and vessels, the count is what trying every choice of bands gives" (seed: u32) {
  set_time_limit(2m)
  var rng = random.new(seed), pieces = List<Fragment>(), joins = List<Join>(), slips = List<Slip>()
  (range, largest_share) = ([10, 60, 150, 300][rng.below(4)], [100, 600, 990][rng.below(3)])
  (formless_in_ten, rimless_in_ten) = (rng.below(7), rng.below(3))
  for _ in 0..rng.below(40) {
    form: Id? = if rng.below(10) < formless_in_ten { none } else { 1 + rng.below(3) }
    (narrowest, share) = (100 + rng.below(range), 1 + rng.below(largest_share))
    if rng.below(10) < rimless_in_ten {
      pieces.push(piece(:body, form: form))
      slips.push(Slip { form, least: -19, most: 3000, rim: 0 })
    } else if rng.below(3) > 0 {
      pieces.push(piece(:rim(finds.Rim { diameter: narrowest, share }), form: form))
      slips.push(Slip { form, least: narrowest - 20, most: narrowest, rim: share })
    } else {
      widest = narrowest + rng.below(21)
      pieces.push(piece(:rim(finds.Rim { diameter: narrowest, share })))
      pieces.push(piece(:rim(finds.Rim { diameter: widest, share: 10 }), form: form))
      joins.push(join(pieces.size - 1, pieces.size))
      slips.push(Slip { form, least: widest - 20, most: narrowest, rim: share + 10 })
    }
  }

  var known = Map<List<Slip>, Int>()
  expect count(pieces, joins) == slow_count_by_form(slips, edit known)
}
