// Between two bands for all forms lies a stretch of sizes, in which each form has its own bands. A
// stretch may begin above any size, and to search afresh for each beginning and end would take
// seconds. So each is extended as the search goes up, and only while it has a chance.
part of bands

// It has taken in the first `done` of its clay's lots, which rise in size.
type Stretch {
  clay: Id,
  floor: Int,
  sweeps: Map<Id, Sweep> = Map(),
  pots: Int = 0,
  done: Int = 0,
  // What the lowest stretch had found, by the size at which this one begins.
  pots_below: Int = 0,
  bands_below: ProofOnly<List<Band>> = proof_only([]),
}
  claim @pots == @sweeps.values().sum(sweep => sweep.best.pots)
  claim every form, sweep in @sweeps { sweep.scope == Scope { clay: @clay, form, floor: @floor } }

fn Stretch.extend(edit self, rising: [Lot], to: Int) {
  proved require are_rising(rising, @clay) and @has_taken(rising, to) and @floor <= to
  claim @has_taken(rising, to) and @begins_as(old self)
  claim forms_need_at_most(@pots, rising, @floor, to)
  claim are_stacked(@bands(), @clay, @floor, to) and 0 <= @pots <= total_need(@bands(), rising)

  reached = rising.partition_point(lot => lot.most_size() <= to)
  for at in @done..reached {
    invariant @done == at and @has_taken(rising, to) and @begins_as(old self)

    @add_next(rising)
  }

  proof stretch_is_best(self, rising, to)
}

fn Stretch.add_next(edit self, rising: [Lot]) {
  proved require are_rising(rising, @clay)
    and 0 <= @done < rising.size
    and @has_seen(rising[..@done])
  claim @done == old @done + 1 and @has_seen(rising[..@done]) and @begins_as(old self)

  lot = rising[@done]
  @done += 1
  form = lot.form else return
  if lot.least_size() <= @floor { return }
  if not @sweeps.has(form) {
    scope = Scope { clay: @clay, form, floor: @floor }
    proof filter_none(rising[..@done - 1], it => scope.has(it))
    @sweeps[form] = Sweep(scope)
  }

  edit sweep = @sweeps[form]
  earlier = sweep.best.pots
  sweep.add(lot)
  @pots += sweep.best.pots - earlier
}

// Replaces `best` if this stretch, on top of the choice below it, needs more pots. `lowest` is what
// the lowest stretch needs so far.
fn Stretch.challenge(edit self, edit best: Choice, below: Choice, lowest: Int, rising: [Lot]) {
  proved require are_rising(rising, @clay) and @is_above(below, rising, best.up_to)
  proved require best.is_valid(@clay, rising)
  proved require forms_need_at_most(lowest, rising, Int.min_value(), best.up_to)
  claim @clay == old @clay and @is_above(below, rising, best.up_to)
  claim best.up_to == old best.up_to and best.pots >= old best.pots and best.is_valid(@clay, rising)
  claim forms_need_at_most(best.pots - below.pots, rising, below.up_to, best.up_to)

  // No stretch can gain more than the lowest one has gained over the same sizes.
  to = best.up_to
  if below.pots + lowest - @pots_below <= best.pots {
    proof lowest_gains_most(self, below, lowest, rising, to, best.pots - below.pots)
    return
  }

  @extend(rising, to)
  if below.pots + @pots > best.pots {
    sweeps = @sweeps.values()
    best = Choice {
      bands: below.bands + sweeps.flat_map(sweep => sweep.best.bands),
      pots: below.pots + @pots,
      lots: below.lots + sweeps.sum(sweep => sweep.best.lots),
      up_to: to,
    }
  }
}

// Tries the stretch above each earlier choice, and takes one only if it needs more pots than the
// best so far. It leaves a new stretch, which is above the result.
fn try_stretches(
  so_far: Choice,
  clay: Id,
  rising: [Lot],
  choices: [Choice],
  edit stretches: List<Stretch>,
) -> Choice {
  proved require are_rising(rising, clay) and so_far.is_valid(clay, rising)
  proved require are_above(stretches, choices, clay, rising, so_far.up_to)
  claim result.up_to == so_far.up_to and result.pots >= so_far.pots
  claim result.is_valid(clay, rising)
  claim are_above(stretches, choices + [result], clay, rising, result.up_to)
  claim stretches_need_at_most(result.pots, choices, rising, result.up_to)

  var best = copy so_far
  to = best.up_to
  stretches[0].extend(rising, to)
  lowest = stretches[0].pots
  spec lowest_bands = stretches[0].bands()
  for at, below in choices {
    invariant are_above(stretches, choices, clay, rising, to)

    // The best choice's bands do need its pots, and no stretch that's been tried needs more.
    invariant best.up_to == to and best.pots >= so_far.pots and best.is_valid(clay, rising)
    invariant stretches_need_at_most(best.pots, choices[..at], rising, to)

    spec earlier = best.pots
    stretches[at].challenge(edit best, below, lowest, rising)
    proof stretches_stay_counted(earlier, choices, at, rising, to, best.pots)
  }

  stretches.push(Stretch {
    clay,
    floor: to,
    pots_below: lowest,
    bands_below: proof_only(lowest_bands),
  })

  best
}
