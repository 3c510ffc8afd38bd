// A color has one value however it was spelled, so "red" and "#F00" are equal.
import colors

// A position on one axis of Oklab, in ten-thousandths. Equal distances there look about equally
// far.
type Coordinate = Int where -10_000 <= it <= 10_000

data Point { lightness: Coordinate, a: Coordinate, b: Coordinate }

// What a style gives. It may be translucent, so it can't be compared until it's put on something.
pub type Paint { srgb: colors.Color }

// A translucent color counts both as its blend with the background, which is what she sees, and as
// its solid color, which is what her table is likely to list. In an opaque one they're the same.
pub type Color { srgb: colors.Color, blend_srgb: colors.Color, solid: Point, blend: Point }

// A distance between colors, where black to white is 100 and about 2 is just noticeable.
pub type Tolerance = Int where 0 <= it <= 100

fn coordinate(value: F64) -> Coordinate {
  (value * 10_000.0).round().to_int(-10_000, 10_000)
    else panic("sRGB lies within Oklab's unit cube")
}

fn opaque(given: colors.Color) -> Color {
  srgb = given.with_alpha(255)
  (lightness, a, b) = srgb.to_oklab()
  point = Point { lightness: coordinate(lightness), a: coordinate(a), b: coordinate(b) }
  Color { srgb, blend_srgb: srgb, solid: point, blend: point }
}

pub Paint is FromText {
  misfit = "must be a CSS color"

  fn read(text: Str) -> Paint? { Paint { srgb: try colors.parse(text.trim()) } }
}

pub Paint is Shown {
  fn text(self) -> Text { "{@srgb}" }
}

// The opaque color that results, mixed in sRGB as a browser does.
pub fn Paint.blend_with(self, behind: Color) -> Color {
  alpha = @srgb.alpha()
  opaque(
    colors.rgb(
      mix(@srgb.red(), behind.srgb.red(), alpha),
      mix(@srgb.green(), behind.srgb.green(), alpha),
      mix(@srgb.blue(), behind.srgb.blue(), alpha),
    )
  )
}

fn mix(top: Int, behind: Int, alpha: Int) -> u8 {
  u8((top * alpha + behind * (255 - alpha) + 127) / 255)
}

// The color of a series that's drawn with this paint. One in the background's own color is as
// invisible as a wholly transparent one, so it's given no opacity, and every rule treats them
// alike.
pub fn Paint.drawn_on(self, background: Color) -> Color {
  // **It's visible unless it has no opacity, or is exactly the background's color.**
  claim result.is_visible() == (@srgb.alpha() > 0 and not result.is_same_solid(background))
  claim have_same_channels(result.srgb, @srgb)

  blended = @blend_with(background)
  if @srgb.alpha() == 0 or @srgb.with_alpha(255) == background.srgb.with_alpha(255) {
    return Color { ..blended, srgb: @srgb.with_alpha(0) }
  }

  Color { ..blended, srgb: @srgb, solid: opaque(@srgb).solid }
}

pub Color is FromText {
  misfit = "must be a CSS color"

  // A color in her table, or one that's offered, stands for its solid color.
  fn read(text: Str) -> Color? { opaque((try Paint.read(text)).srgb) }
}

pub Color is Shown {
  fn text(self) -> Text { "{@srgb}" }
}

// For a color that's written in the source.
pub fn of(text: Str) -> Color {
  Color.read(text) else panic("a color in the source is valid")
}

pub fn Color.is_visible(self) -> Bool { @srgb.alpha() > 0 }

// Whether they're exactly the same color, opacity aside.
pub spec fn Color.is_same_solid(self, other: Color) -> Bool {
  have_same_channels(@srgb, other.srgb)
}

spec fn have_same_channels(first: colors.Color, second: colors.Color) -> Bool {
  first.red() == second.red() and first.green() == second.green() and first.blue() == second.blue()
}

// Changes both the solid color and the blend. An invisible color has only its blend.
pub fn Color.transformed(self, change: fn(colors.Color) -> colors.Color) -> Color {
  blended = opaque(change(@blend_srgb))
  if @srgb == @blend_srgb { return blended }
  solid = if @is_visible() { opaque(change(@srgb.with_alpha(255))) } else { blended }
  Color { ..blended, srgb: solid.srgb.with_alpha(@srgb.alpha()), solid: solid.solid }
}

pub fn Color.is_near(self, other: Color, tolerance: Tolerance) -> Bool {
  other.is_near_point(@solid, tolerance)
    or (@blend != @solid and other.is_near_point(@blend, tolerance))
}

fn Color.is_near_point(self, point: Point, tolerance: Tolerance) -> Bool {
  @solid.is_near(point, tolerance) or (@blend != @solid and @blend.is_near(point, tolerance))
}

fn Point.is_near(self, other: Point, tolerance: Tolerance) -> Bool {
  square(@lightness - other.lightness) + square(@a - other.a) + square(@b - other.b)
    <= square(tolerance * 100)
}

fn square(n: Int) -> Int { n * n }
