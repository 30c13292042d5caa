// Invented tortoises, and pictures of them. The same numbers always give the same picture.
//
// Places on a shell are measured from its middle, with the head at y = -1 and the tail at y = 1.
import math { tau }
import random
import ./picture { Picture }

const side = 320  // A picture's width and height, in pixels

// Goes smoothly from 0 at `from` to 1 at `to`.
fn ramp(value: F64, from: F64, to: F64) -> F64 {
  t = ((value - from) / (to - from)).clamp(0.0, 1.0)
  t * t * (3.0 - 2.0 * t)
}

fn mix(a: F64, b: F64, share: F64) -> F64 { a + (b - a) * share }

fn uniform(edit rng: random.Rng, low: F64, high: F64) -> F64 { mix(low, high, rng.float()) }

// A smooth random field, with values from 0 to 1 and bumps that are about 1 apart.
type Mottle { knots: List<F64> } where knots.size == 64 * 64

fn Mottle.new(edit rng: random.Rng) -> Mottle {
  Mottle { knots: List.filled_by(64 * 64, _ => rng.float()) }
}

fn Mottle.knot(self, column: Int, row: Int) -> F64 { @knots[(row & 63) * 64 + (column & 63)] }

fn Mottle.layer(self, x: F64, y: F64) -> F64 {
  column = x.floor().to_int() else panic("a place is finite")
  row = y.floor().to_int() else panic("a place is finite")
  across = ramp(x - F64(column), 0.0, 1.0)
  above = mix(@knot(column, row), @knot(column + 1, row), across)
  below = mix(@knot(column, row + 1), @knot(column + 1, row + 1), across)
  mix(above, below, ramp(y - F64(row), 0.0, 1.0))
}

// The second layer is finer and turned, to hide the grid.
fn Mottle.at(self, x: F64, y: F64) -> F64 {
  mix(@layer(x, y), @layer(32.0 + 1.2 * x + 0.9 * y, 32.0 + 1.2 * y - 0.9 * x), 0.45)
}

// Every animal has these 13 scutes in nearly the same places, and a rim of 24 small ones. So
// strangers look alike, as they do in the field, and it's the blotches that tell them apart.
const spine_scutes = [-0.68, -0.35, 0.0, 0.35, 0.68]
const flank_scutes = [(0.47, -0.53), (0.53, -0.18), (0.53, 0.18), (0.47, 0.53)]
const rim_scutes = 24.0
const rim_start = 0.84

type Shell {
  half_width: F64,
  scutes: List<(F64, F64)>,
  horn: F64,  // the brightness between the blotches
  blotches: Mottle,
  blotches_per_unit: F64,
  blotch_level: F64,  // where `blotches` is above this, the shell is dark
}

fn Shell.new(edit rng: random.Rng) -> Shell {
  places = spine_scutes.map(y => (0.0, y)) + flank_scutes.flat_map(((x, y)) => [(x, y), (-x, y)])
  Shell {
    half_width: uniform(edit rng, 0.72, 0.82),
    scutes: places.map(((x, y)) => (x + 0.012 * rng.normal(), y + 0.012 * rng.normal())),
    horn: uniform(edit rng, 0.6, 0.75),
    blotches: Mottle(edit rng),
    blotches_per_unit: uniform(edit rng, 11.0, 14.0),
    blotch_level: uniform(edit rng, 0.53, 0.59),
  }
}

// Returns 0 in the middle of the shell, and 1 on its outline.
fn Shell.reach(self, x: F64, y: F64) -> F64 { ((x / @half_width).powi(2) + y * y).sqrt() }

// Returns about how far a place is from the nearest seam between scutes.
fn Shell.to_seam(self, x: F64, y: F64) -> F64 {
  reach = @reach(x, y)
  if reach > rim_start {
    along = (y.atan2(x / @half_width) / tau * rim_scutes).floor_mod(1.0)
    return min(min(along, 1.0 - along) * tau / rim_scutes, min(reach - rim_start, 1.0 - reach))
  }

  var nearest = F64.infinity(), second = F64.infinity()
  for (scute_x, scute_y) in @scutes {
    squared = (x - scute_x).powi(2) + (y - scute_y).powi(2)
    second = min(second, max(nearest, squared))
    nearest = min(nearest, squared)
  }

  min((second.sqrt() - nearest.sqrt()) / 2.0, rim_start - reach)
}

fn Shell.brightness(self, x: F64, y: F64) -> F64 {
  to_seam = @to_seam(x, y)
  growth_rings = 0.035 * (to_seam * 230.0).sin()
  pale_center = 0.14 * ramp(to_seam, 0.07, 0.14)
  mottle = @blotches.at(x * @blotches_per_unit, y * @blotches_per_unit)
  blotch = ramp(mottle, @blotch_level - 0.04, @blotch_level + 0.04)
  seam = 1.0 - ramp(to_seam, 0.003, 0.016)
  dome = 1.0 - 0.25 * @reach(x, y).powi(3)
  mix(mix(@horn + pale_center, 0.2, blotch) + growth_rings, 0.16, 0.85 * seam) * dome
}

// All that differs from one sighting of an animal to the next.
type Sighting {
  heading: (F64, F64),  // its cosine and sine
  zoom: F64,
  center: (F64, F64),
  exposure: F64,
  gamma: F64,
  light_slope: (F64, F64),
  shade: Mottle,  // the shadows of leaves
  mud: Mottle,
  ground: Mottle,
  noise: F64,
}

fn Sighting.new(edit rng: random.Rng) -> Sighting {
  angle = uniform(edit rng, 0.0, tau)
  Sighting {
    heading: (angle.cos(), angle.sin()),
    zoom: uniform(edit rng, 0.8, 0.94),
    center: (uniform(edit rng, -0.05, 0.05), uniform(edit rng, -0.05, 0.05)),
    exposure: uniform(edit rng, 0.6, 1.15),
    gamma: uniform(edit rng, 0.75, 1.3),
    light_slope: (uniform(edit rng, -0.25, 0.25), uniform(edit rng, -0.25, 0.25)),
    shade: Mottle(edit rng),
    mud: Mottle(edit rng),
    ground: Mottle(edit rng),
    noise: uniform(edit rng, 0.01, 0.035),
  }
}

// Returns the light that reaches the camera from a place in the frame, which goes from -1 to 1.
fn Sighting.light(self, shell: Shell, across: F64, down: F64) -> F64 {
  (right, below) = ((across - @center.0) / @zoom, (down - @center.1) / @zoom)
  x = right * @heading.0 + below * @heading.1
  y = below * @heading.0 - right * @heading.1
  reach = shell.reach(x, y)
  surface = if reach < 1.0 {
    mix(shell.brightness(x, y), 0.42, 0.8 * ramp(@mud.at(3.0 * x, 3.0 * y), 0.72, 0.8))
  } else {
    mix(0.36, 0.56, @ground.at(22.0 * across, 22.0 * down)) * mix(0.55, 1.0, ramp(reach, 1.0, 1.1))
  }

  slope = 1.0 + across * @light_slope.0 + down * @light_slope.1
  shade = 1.0 - 0.35 * ramp(@shade.at(1.3 * across, 1.3 * down), 0.5, 0.7)
  (surface * @exposure * slope * shade).pow(@gamma)
}

// Returns a picture of an animal. Each sighting has its own heading, framing, light, mud and noise.
pub fn photograph(animal: u32, sighting: u32) -> Picture {
  var birth = random.new(animal)
  shell = Shell(edit birth)
  var day = random.stream(animal, Int(sighting) + 1)
  scene = Sighting(edit day)
  half = F64(side) / 2.0
  pixels = List.filled_by(side * side, i => {
    light =
      scene.light(shell, (F64(i % side) + 0.5) / half - 1.0, (F64(i / side) + 0.5) / half - 1.0)
    u16((255.0 * (light + scene.noise * day.normal())).round().to_int_clamped(0, 255))
  })

  Picture(side, side, 255, pixels)
}
