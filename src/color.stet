// A color has one value however it was spelled, so "red" and "#F00" are equal.
import colors

// A position on one axis of Oklab, in ten-thousandths. Equal distances there look about equally
// far.
type Coordinate = Int where -10_000 <= it <= 10_000

pub type Color { srgb: colors.Color, lightness: Coordinate, a: Coordinate, b: Coordinate }

// A distance between colors, where black to white is 100 and about 2 is just noticeable.
pub type Tolerance = Int where 0 <= it <= 100

fn coordinate(value: F64) -> Coordinate {
  (value * 10_000.0).round().to_int(-10_000, 10_000)
    else panic("sRGB lies within Oklab's unit cube")
}

pub Color is FromText {
  misfit = "must be a CSS color"

  // Reads any CSS color, and drops its opacity.
  fn read(text: Str) -> Color? {
    srgb = (try colors.parse(text.trim())).with_alpha(255)
    (lightness, a, b) = srgb.to_oklab()
    Color { srgb, lightness: coordinate(lightness), a: coordinate(a), b: coordinate(b) }
  }
}

pub Color is Shown {
  fn text(self) -> Text { "{@srgb}" }
}

// For a color that's written in the source.
pub fn of(text: Str) -> Color {
  Color.read(text) else panic("a color in the source is valid")
}

pub fn Color.is_near(self, other: Color, tolerance: Tolerance) -> Bool {
  square(@lightness - other.lightness) + square(@a - other.a) + square(@b - other.b)
    <= square(tolerance * 100)
}

fn square(n: Int) -> Int { n * n }
