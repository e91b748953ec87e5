// A lot is what the count takes to be from one pot: a vessel, or a fragment by itself.
import ./finds { Fragment, Id }
import ./groups { Group }
import ./measures { Diameter, Span, diameter_tolerance, full_circle, max_diameter }

pub data Lot { key first_piece: Id, is_vessel: Bool, clay: Id, rim: Size, diameters: Span? }

// A pot's size is the narrowest that its rim measures. A lot with no measured rim fits any size.
pub fn Lot.least_size(self) -> Int { Int(@diameters?.widest else 1) - diameter_tolerance }

pub fn Lot.most_size(self) -> Int { @diameters?.narrowest else max_diameter }

pub fn Lot.extremes(self) -> List<Diameter> {
  if @diameters is some(span) { [span.narrowest, span.widest] } else { [] }
}

// Two such lots can't be from one pot.
pub fn Lot.is_over_half(self) -> Bool { @rim > full_circle / 2 }

// The lots that have a piece in this layer, or all of them if no layer is given. A vessel brings
// its whole rim, wherever that was found. An impossible group's joins can't all be right, so its
// pieces count singly.
pub fn lots_from(groups: [Group], layer: Id?) -> List<Lot> {
  var found = List<Lot>()
  for group in groups {
    here = group.pieces.filter(it => layer is none or it.findspot.layer == layer)
    if here.is_empty() { continue }
    if group.is_loose() or not group.conflicts().is_empty() {
      found.append(here.map(lot_of_piece))
    } else {
      found.push(lot_of_vessel(group))
    }
  }

  found
}

fn lot_of_piece(piece: Fragment) -> Lot {
  diameters = piece.diameter().map(it => Span { narrowest: it, widest: it })
  Lot {
    first_piece: piece.id,
    is_vessel: false,
    clay: piece.clay,
    rim: piece.rim_share(),
    diameters,
  }
}

fn lot_of_vessel(vessel: Group) -> Lot {
  Lot {
    ..lot_of_piece(vessel.pieces[0]),
    is_vessel: true,
    rim: vessel.rim_total(),
    diameters: vessel.diameters(),
  }
}
