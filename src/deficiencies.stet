// Estimates how colors look with a kind of colorblindness.
import colors
import ./color { Color, Tolerance }

// How much of the linear red, green and blue goes into one new channel.
type Weights = [F64; 3]

// From Machado, Oliveira and Fernandes (2009), at full strength.
table Kind | red: Weights                     | green: Weights                  | blue: Weights {
  protan   | [0.152286, 1.052583, -0.204868]  | [0.114503, 0.786281, 0.099216]  | [-0.003882, -0.048116, 1.051998]
  deutan   | [0.367322, 0.860646, -0.227968]  | [0.280085, 0.672501, 0.047413]  | [-0.011820, 0.042940, 0.968881]
  tritan   | [1.255528, -0.076749, -0.178779] | [-0.078411, 0.930809, 0.147602] | [0.004733, 0.691367, 0.303900]
}

// In percent.
type Strength = Int where 1 <= it <= 100

// A kind and its strength. It's shown just as she wrote it.
pub type Deficiency {
  pub readonly kind: Kind,
  strength: Strength,
  spelling: Text,
  known_views: Frozen<Map<Color, Color>>,  // a cache, which copies share
}
  claim every color, view in @known_views {
    simulate_color(@kind, @strength, color) returns _
      and view == simulate_color(@kind, @strength, color)
  }

// Whether they differ only in their caches.
pub spec fn Deficiency.is_same_as(self, other: Deficiency) -> Bool {
  @kind == other.kind and @strength == other.strength and @spelling == other.spelling
}

pub Deficiency is FromText {
  misfit =
    "must be protan, deutan or tritan, which a strength from 1 to 100 may follow, as in deutan:80"

  fn read(text: Str) -> Deficiency? {
    (name, digits) = text.cut(':')
    strength = try (digits else "100").parse_digits(10)
    Deficiency {
      kind: try Kind.from_name(name),
      strength: try Strength.of(strength),
      spelling: text,
      known_views: Frozen.of(Map()),
    }
  }
}

pub Deficiency is Shown {
  fn text(self) -> Text { @spelling }
}

pub spec fn Deficiency.sees_alike(self, first: Color, second: Color, tolerance: Tolerance) -> Bool {
  simulate_color(@kind, @strength, first) returns _
    and simulate_color(@kind, @strength, second) returns _
    and simulate_color(@kind, @strength, first)
      .is_near(simulate_color(@kind, @strength, second), tolerance)
}

pub fn Deficiency.confuses(self, first: Color, second: Color, tolerance: Tolerance) -> Bool {
  // **The cache changes no answer.**
  claim result == @sees_alike(first, second, tolerance)

  @view_of(first).is_near(@view_of(second), tolerance)
}

// Gives the same answers, but sooner for these colors. Simulating a color takes far longer than
// comparing two, and each one is compared many times.
pub fn Deficiency.prepared_for(self, expected: [Color]) -> Deficiency {
  claim result.is_same_as(self)

  var views = Map<Color, Color>()
  for color in expected {
    if not views.has(color) { views[color] = simulate_color(@kind, @strength, color) }
  }

  Deficiency { ..self, known_views: Frozen.of(views) }
}

fn Deficiency.view_of(self, color: Color) -> Color {
  claim simulate_color(@kind, @strength, color) returns _
    and result == simulate_color(@kind, @strength, color)

  @known_views.get(color) else simulate_color(@kind, @strength, color)
}

// A translucent color is blended first, and then both its blend and its solid color are simulated.
fn simulate_color(kind: Kind, strength: Strength, color: Color) -> Color {
  color.transformed(srgb => simulate(kind, strength, srgb))
}

fn simulate(kind: Kind, strength: Strength, srgb: colors.Color) -> colors.Color {
  light = [to_linear(srgb.red()), to_linear(srgb.green()), to_linear(srgb.blue())]
  colors.rgb(
    to_byte(part_way(light[0], weigh(kind.red, light), strength)),
    to_byte(part_way(light[1], weigh(kind.green, light), strength)),
    to_byte(part_way(light[2], weigh(kind.blue, light), strength)),
  )
}

fn weigh(weights: Weights, light: [F64; 3]) -> F64 {
  weights[0] * light[0] + weights[1] * light[1] + weights[2] * light[2]
}

fn part_way(from: F64, to: F64, strength: Strength) -> F64 {
  from + (to - from) * F64(strength) / 100.0
}

fn to_linear(channel: u8) -> F64 { colors.srgb_to_linear(F64(channel) / 255.0) }

// A matrix can give more or less light than a screen can show, and that's clipped.
fn to_byte(light: F64) -> u8 {
  u8((colors.linear_to_srgb(light) * 255.0).round().to_int_clamped(0, 255))
}
