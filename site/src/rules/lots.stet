// A lot is what the count takes to be from one pot: a vessel, or a fragment by itself.
import ./finds { Fragment, Id }
import ./groups { Group, could_be_one_pot }
import ./measures { Diameter, Span, diameter_tolerance, full_circle, max_diameter }

pub type Lot {
  pub readonly key first_piece: Id,
  pub readonly is_vessel: Bool,
  pub readonly clay: Id,
  pub readonly form: Id?,
  pub readonly rim: Size,
  pub readonly diameters: Span?,
}
  claim (@diameters is none) == (@rim == 0)
  claim if @diameters is some(span) { 0 <= span.widest - span.narrowest <= diameter_tolerance }

// A pot's size is the narrowest that its rim measures. A lot with no measured rim fits any size.
pub fn Lot.least_size(self) -> Int { Int(@diameters?.widest else 1) - diameter_tolerance }

pub fn Lot.most_size(self) -> Int { @diameters?.narrowest else max_diameter }

pub fn Lot.extremes(self) -> List<Diameter> {
  if @diameters is some(span) { [span.narrowest, span.widest] } else { [] }
}

// Two such lots can't be from one pot.
pub fn Lot.is_over_half(self) -> Bool { @rim > full_circle / 2 }

// The lots that have a piece in this layer, or all of them if no layer is given. A vessel brings
// its whole rim, wherever that was found. Any other piece is a lot by itself.
pub fn lots_from(groups: [Group], layer: Id?) -> List<Lot> {
  claim stand_for(result, groups.flat_map(group => counted_together(group, layer)))

  var found = List<Lot>()
  for group in groups { found.append(lots_of_group(group, layer)) }
  found
}

// The group's pieces that count in this layer, with a list for each lot.
pub spec fn counted_together(group: Group, layer: Id?) -> [List<Fragment>] {
  here = group.pieces.filter(it => was_found_in(it, layer))
  if here.size > 0 and could_be_one_pot(group.pieces) {
    [group.pieces]
  } else {
    here.map(it => [it])
  }
}

pub spec fn was_found_in(piece: Fragment, layer: Id?) -> Bool {
  if layer is some(id) { piece.findspot.layer == id } else { true }
}

pub spec fn stand_for(lots: [Lot], lists: [List<Fragment>]) -> Bool {
  lots.size == lists.size and every at in 0..lots.size { lots[at].stands_for(lists[at]) }
}

// The lot has these pieces' clay, any form that they have, their whole rim, and their narrowest and
// widest diameters.
pub spec fn Lot.stands_for(self, pieces: [Fragment]) -> Bool {
  pieces.size > 0
    and @first_piece == pieces[0].id
    and @is_vessel == (pieces.size > 1)
    and @rim == pieces.sum(it => it.rim_share())
    and (every it in pieces {
      it.clay == @clay
        and (it.form is none or it.form == @form)
        and if it.part is :rim(rim) {
          @diameters is some(span) and span.narrowest <= rim.diameter <= span.widest
        }
    })
    and (any it in pieces { it.form == @form })
    and if @diameters is some(span) {
      any_measures(pieces, span.narrowest) and any_measures(pieces, span.widest)
    }
}

pub spec fn any_measures(pieces: [Fragment], diameter: Int) -> Bool {
  any it in pieces { it.part is :rim(rim) and rim.diameter == diameter }
}

fn lots_of_group(group: Group, layer: Id?) -> List<Lot> {
  claim stand_for(result, counted_together(group, layer))

  here = group.pieces.filter(it => it.is_from(layer))
  if here.is_empty() or not group.is_vessel() {
    here.map(lot_of_piece)
  } else {
    [lot_of_vessel(group)]
  }
}

fn lot_of_piece(piece: Fragment) -> Lot {
  claim result.stands_for([piece])

  diameters = piece.diameter().map(it => Span { narrowest: it, widest: it })
  Lot {
    first_piece: piece.id,
    is_vessel: false,
    clay: piece.clay,
    form: piece.form,
    rim: piece.rim_share(),
    diameters,
  }
}

fn lot_of_vessel(vessel: Group) -> Lot {
  proved require vessel.pieces.size > 1 and could_be_one_pot(vessel.pieces)
  claim result.stands_for(vessel.pieces)

  Lot {
    ..lot_of_piece(vessel.pieces[0]),
    is_vessel: true,
    form: vessel.form(),
    rim: vessel.rim_total(),
    diameters: vessel.diameters(),
  }
}
