// A sweep takes in one form's lots, smallest first, and always has the best bands for those so far.
part of bands

// A band that begins just above a choice, and has no upper end yet.
data OpenBand { below: Choice, tally: Tally = Tally {} }

// It has an open band above each size at which the pots have risen.
data Sweep { best: Choice, open: List<OpenBand> }

fn Sweep.above(floor: Int) -> Sweep {
  Sweep { best: Choice { up_to: floor }, open: [OpenBand { below: Choice { up_to: floor } }] }
}

fn Sweep.add(edit self, lot: Lot) {
  leader = @open[add_to_each(edit @open, lot)]
  (pots, held) = (leader.below.pots + leader.tally.pots(), leader.below.lots + leader.tally.lots)
  if (pots, held) <= (@best.pots, @best.lots) { return }

  band = Band { clay: lot.clay, form: lot.form, from: leader.below.up_to + 1, to: lot.most_size() }
  has_risen = pots > @best.pots
  @best = Choice { bands: leader.below.bands + [band], pots, lots: held, up_to: band.to }
  if has_risen {
    if @open[@open.size - 1].below.up_to == band.to { _ = @open.pop() }
    @open.push(OpenBand { below: @best })
  }
}

// Adds the lot to each band that begins low enough, and finds which of those needs the most pots.
fn add_to_each(edit open: List<OpenBand>, lot: Lot) -> Int {
  least = lot.least_size()
  var leader = 0, most = -1
  for at in 0..open.size {
    edit it = open[at]
    if it.below.up_to >= least { continue }
    it.tally.add(lot)
    pots = it.below.pots + it.tally.pots()
    if pots > most {
      leader = at
      most = pots
    }
  }

  leader
}
