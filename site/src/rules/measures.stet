// What's read off a rim chart. Both measures are whole numbers of tenths, so that sums are exact.

pub const full_circle = 1000
pub const max_diameter = 3000

// A share of the rim, in tenths of a percent.
pub type Share = Int where 1 <= it <= full_circle

// A rim's diameter, in tenths of a centimeter.
pub type Diameter = Int where 1 <= it <= max_diameter

// No pot is quite round, so two pieces of one rim may measure up to 2 cm apart.
pub const diameter_tolerance = 20

type OneDecimal = Decimal(1)

// Reads a percentage such as "12.5", "12,5" or "12.5%".
pub fn read_share(text: Str) -> Share? { Share.of(try read_tenths(text, "%")) }

// Reads centimeters such as "18", "18.5" or "18 cm".
pub fn read_diameter(text: Str) -> Diameter? { Diameter.of(try read_tenths(text, "cm")) }

fn read_tenths(text: Str, unit: Str) -> Int? {
  number = text.trim().strip_suffix(unit) else text
  OneDecimal.read(number.trim().replace(",", "."))?.units
}

// Writes 125 as "12.5", and 120 as "12".
pub fn tenths_text(tenths: Int) -> Text {
  if tenths % 10 == 0 { "{tenths / 10}" } else { "{tenths / 10}.{tenths % 10}" }
}

pub fn percent(share: Int) -> Text { "{tenths_text(share)}%" }

pub fn centimeters(diameter: Int) -> Text { "{tenths_text(diameter)} cm" }

// The narrowest and the widest of several diameters.
pub data Span { narrowest: Diameter, widest: Diameter }

pub fn Span.of(diameters: [Diameter]) -> Span? {
  Span { narrowest: try diameters.min(), widest: try diameters.max() }
}

pub fn Span.text(self) -> Text {
  if @narrowest == @widest { return centimeters(@widest) }
  "{tenths_text(@narrowest)}–{centimeters(@widest)}"
}
