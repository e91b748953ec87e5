// A sweep takes in one form's lots, smallest first, and always has the best bands for those so far.
part of bands

// The lots that a sweep is for, whose sizes are all above its floor.
data Scope { clay: Id, form: Id, floor: Int }

// A band that begins just above a choice, and has no upper end yet.
data OpenBand { below: Choice, tally: Tally = Tally {} }

fn OpenBand.pots(self) -> Int { @below.pots + @tally.pots() }

// It has an open band at its floor, and one above each size at which the pots have risen.
type Sweep {
  scope: Scope,
  best: Choice,
  open: List<OpenBand>,
  seen: ProofOnly<List<Lot>> = proof_only([]),
}
  claim every lot in @seen { @scope.has(lot) }
  claim @best.is_within(@scope, @seen) and is_unbeaten(@best.pots, @seen, max_diameter)
  claim @best.up_to <= (@seen.last()?.most_size() else @scope.floor)
  claim every it in @open { it.is_kept(@scope, @seen) and it.below.up_to <= @best.up_to }
  claim are_steps(@open, @scope.floor, @best.pots, @seen)

fn Sweep.new(scope: Scope) -> Sweep {
  claim result.scope == scope and result.seen.size == 0 and result.best.pots == 0

  nothing = Choice { up_to: scope.floor }
  Sweep { scope, best: nothing, open: [OpenBand { below: nothing }] }
}

fn Sweep.add(edit self, lot: Lot) {
  proved require @scope.has(lot) and every it in @seen { it.most_size() <= lot.most_size() }
  claim @scope == old @scope and @seen == old @seen + [lot]

  spec was = @open
  leader = @open[add_to_each(edit @open, lot)]
  (pots, held) = (leader.pots(), leader.below.lots + leader.tally.lots)
  proof open_bands_are_kept(@open, was, @scope, @seen, lot)
  proof choice_outlasts_a_lot(@best, @scope, @seen, lot)
  proof open_bands_miss_nothing(@open, @scope, @seen, lot, @best.pots, max(pots, @best.pots))
  @seen = proof_only(@seen + [lot])
  if (pots, held) <= (@best.pots, @best.lots) { return }

  band = Band { clay: lot.clay, form: lot.form, from: leader.below.up_to + 1, to: lot.most_size() }
  best = Choice { bands: leader.below.bands + [band], pots, lots: held, up_to: band.to }
  proof closed_band_is_valid(leader, band, best, @scope, @seen)
  if pots > @best.pots {
    proof best_was_a_step(@best.pots, old @seen, lot)
    proof filter_none(@seen, it => band.to < it.least_size())
    if @open[@open.size - 1].below.up_to == band.to { _ = @open.pop() }
    @open.push(OpenBand { below: best })
  }

  @best = best
}

// Adds the lot to each band that begins low enough, and finds which of those needs the most pots.
fn add_to_each(edit open: List<OpenBand>, lot: Lot) -> Int {
  proved require open.size > 0 and open[0].takes(lot)
  claim have_taken(open, old open, lot)
  claim 0 <= result < open.size and open[result].takes(lot)
  claim every it in open {
    if it.takes(lot) { it.pots() <= open[result].pots() }
  }

  least = lot.least_size()
  var leader = 0, most = 0
  for at in 0..open.size {
    invariant at == 0 or most == open[leader].pots()
    invariant every i in 0..at {
      if open[i].takes(lot) { open[i].pots() <= most }
    }

    edit it = open[at]
    if it.below.up_to >= least { continue }
    it.tally.add(lot)
    if at == 0 or it.pots() > most {
      leader = at
      most = it.pots()
    }
  }

  leader
}
