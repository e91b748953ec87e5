// The parts of a pot as people name them, apart from any measurements.
import ./finds { Part, Rim }
import ./measures { centimeters, percent, read_diameter, read_share, tenths_text }

pub table PartKind | label: Str {
  rim              | "Rim"
  chip             | "Rim chip"
  neck             | "Neck"
  body             | "Body"
  handle           | "Handle"
  base             | "Base"
}

pub table kind_of(part: Part) -> PartKind {
  :rim(_) => :rim
  :chip   => :chip
  :neck   => :neck
  :body   => :body
  :handle => :handle
  :base   => :base
}

pub fn describe(part: Part) -> Text {
  :rim(rim) = part else return kind_of(part).label
  "Rim, {percent(rim.share)} of Ø {centimeters(rim.diameter)}"
}

// A part as it stands in a dialog, or in a spreadsheet's cells.
pub data TypedPart { kind: PartKind, diameter: Text = "", share: Text = "" }

pub table BadMeasure | advice: Str {
  diameter           | "Give the rim's diameter in cm, from 0.1 to 300, to one decimal at most."
  share              | "Give the share of the rim in percent, from 0.1 to 100, to one decimal at most."
}

pub fn TypedPart.of(part: Part) -> TypedPart {
  :rim(rim) = part else return TypedPart { kind: kind_of(part) }
  TypedPart { kind: :rim, diameter: tenths_text(rim.diameter), share: tenths_text(rim.share) }
}

pub fn TypedPart.read(self) -> Part {
  match @kind {
    :rim => {
      diameter = read_diameter(@diameter) else fail BadMeasure.diameter
      share = read_share(@share) else fail BadMeasure.share
      :rim(Rim { diameter, share })
    }
    :chip => :chip
    :neck => :neck
    :body => :body
    :handle => :handle
    :base => :base
  }
}
