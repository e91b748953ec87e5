// Between two bands for all forms lies a stretch of sizes, in which each form has its own bands. A
// stretch may begin above any size, and to search afresh for each beginning and end would take
// seconds. So each is extended as the search goes up, and only while it has a chance.
part of bands

// It has taken in the first `done` of a clay's lots, which rise in size.
data Stretch {
  floor: Int,
  // The pots that the forms' own bands need up to its floor.
  pots_below: Int = 0,
  sweeps: Map<Id, Sweep> = Map(),
  pots: Int = 0,
  done: Int = 0,
}

fn Stretch.extend(edit self, rising: [Lot], to: Int) {
  while @done < rising.size and rising[@done].most_size() <= to { @add_next(rising) }
}

fn Stretch.add_next(edit self, rising: [Lot]) {
  lot = rising[@done]
  @done += 1
  form = lot.form else return
  if lot.least_size() <= @floor { return }
  if not @sweeps.has(form) { @sweeps[form] = Sweep.above(@floor) }
  edit sweep = @sweeps[form]
  earlier = sweep.best.pots
  sweep.add(lot)
  @pots += sweep.best.pots - earlier
}

fn Stretch.on_top_of(self, below: Choice, up_to: Int) -> Choice {
  var choice = Choice { ..below, pots: below.pots + @pots, up_to }
  for _, sweep in @sweeps {
    choice.bands.extend(sweep.best.bands)
    choice.lots += sweep.best.lots
  }

  choice
}

// Tries the stretch above each earlier choice, and takes one only if it needs more pots than the
// best so far. It leaves a new stretch, which is above the result.
fn try_stretches(
  take so_far: Choice,
  choices: [Choice],
  edit stretches: List<Stretch>,
  rising: [Lot],
) -> Choice {
  var best = so_far
  to = best.up_to
  stretches[0].extend(rising, to)
  from_bottom = stretches[0].pots
  for at, below in choices {
    // No stretch can gain more than the lowest one has gained over the same sizes.
    if below.pots + from_bottom - stretches[at].pots_below <= best.pots { continue }
    stretches[at].extend(rising, to)
    if below.pots + stretches[at].pots > best.pots { best = stretches[at].on_top_of(below, to) }
  }

  stretches.push(Stretch { floor: to, pots_below: from_bottom })
  best
}
