// Reduces a picture to its pattern: a binary descriptor for each of its strongest spots.
//
// Saved descriptors depend on every number here. After a change, old catalogs no longer match.
import masks
import parallel
import cpu/simd
import cpu/simd512
import ./detail
import ./hamming { Descriptor, Probe, descriptor_bytes }
import ./picture { Format, Picture }
import ./scaling
import ./plane { Plane, Samples, sample_lanes }
import ./spots { Levels, Spot }

pub const min_spots = 32  // With fewer, a picture shows too little to tell one animal from another.
pub const max_spots = hamming.lanes

pub type Pattern = List<Descriptor> where min_spots <= it.size <= max_spots

// Spots that are this near to each other, in bits, look alike. It's as near as a match has to be.
const alike_bits = 55

// Whether no spot is there twice. If one were, a single chance likeness to a known animal's spot
// would count as often, and could make a match by itself.
pub spec fn are_different(descriptors: [Descriptor]) -> Bool {
  every i, spot in descriptors {
    every earlier in descriptors[..i] { hamming.distance(earlier, spot) > alike_bits }
  }
}

// When a tiny picture is enlarged, its pixels' corners pass for spots, and they all look alike.
// Pictures of 16 by 16 random pixels matched each other.
const min_side = 64

// Why a picture is refused. Earlier releases took those that repeat or are coarse, so `identify`
// has to look for such a picture's own entry (refused_picture.stet). For that, `all` has its
// strongest spots, with their repeats.
pub type TooLittle = too_small | few_spots(Size) | repeats(all: Pattern) | coarse(all: Pattern)

pub fn TooLittle.message(self) -> Text {
  match self {
    :too_small => "it has to be at least {min_side} pixels each way"
    :few_spots(found) => "it shows {found.with_noun("spot", "spots")}, and {min_spots} are needed"
    :repeats(all) => {
      shown = without_repeats(all).size.with_noun("different one", "different ones")
      "its spots repeat, so it shows {shown}, and {min_spots} are needed"
    }
    :coarse(_) => {
      "it's too coarse, with fewer than {detail.min_lines} rows or columns that aren't copies"
    }
  }
}

// The places around a spot whose brightness is compared, in units of the spot's size. They're laid
// out like a sunflower's seeds, which cover a disc evenly.
const place_count = 128
const golden_angle: F32 = 2.399963

// A vector's worth of places.
type Places { xs: Samples = [0.0; sample_lanes], ys: Samples = [0.0; sample_lanes] }

fn in_groups(groups: Size, place: fn(Int) -> (F32, F32)) -> List<Places> {
  List.filled_by(groups, group => {
    var places = Places {}
    for k in 0..sample_lanes {
      (places.xs[k], places.ys[k]) = place(group * sample_lanes + k)
    }

    places
  })
}

const sunflower = in_groups(place_count / sample_lanes, i => {
  radius = spots.surroundings * ((F32(i) + 0.5) / F32(place_count)).sqrt()
  (radius * (F32(i) * golden_angle).cos(), radius * (F32(i) * golden_angle).sin())
})

// Each place is compared with two others, which are this far along the spiral from it.
const partner_steps = [20, 51]

// A spot's heading is read from whole rings. The sunflower's places would be too uneven, and would
// give a different heading for each way that the animal faces.
const ring_radii: List<F32> = [1.5, 2.75, 4.0]
const compass_points = 24
const ring_places = ring_radii.size * compass_points
const ring_groups = 5  // The lanes that are left over are read, but not counted.

// Each ring place's direction, and then its radius along both axes.
const compass = in_groups(ring_groups, i => {
  angle = F32(360 / compass_points * (i % compass_points)).to_radians()
  (angle.cos(), angle.sin())
})

const rings = in_groups(ring_groups, i => {
  radius = ring_radii[i % ring_places / compass_points]
  (radius, radius)
})

// Returns the cosine and sine of the direction in which a spot's surroundings are palest. That
// turns with the animal, so it doesn't matter which way the animal faces.
inline fn heading(plane: Plane, spot: Spot) -> (F32, F32) {
  var pulls = [Places {}; ring_groups]
  for group in 0..ring_groups {
    (toward, ring) = (compass[group], rings[group])
    var xs = [F32(0); sample_lanes], ys = [F32(0); sample_lanes]
    for k in 0..sample_lanes {
      xs[k] = spot.x + spot.size * ring.xs[k] * toward.xs[k]
      ys[k] = spot.y + spot.size * ring.ys[k] * toward.ys[k]
    }

    brightness = plane.sample(xs, ys)
    for k in 0..sample_lanes {
      pulls[group].xs[k] = brightness[k] * toward.xs[k]
      pulls[group].ys[k] = brightness[k] * toward.ys[k]
    }
  }

  var right = F32(0), down = F32(0)
  for i in 0..ring_places {
    right += pulls[i / sample_lanes].xs[i % sample_lanes]
    down += pulls[i / sample_lanes].ys[i % sample_lanes]
  }

  angle = down.atan2(right)
  (angle.cos(), angle.sin())
}

// Each bit says which of two places is darker, which a change of light leaves as it was.
simd fn describe(plane: Plane, spot: Spot) -> Descriptor {
  simd512.enable()
  simd.enable_gathers()
  (cosine, sine) = heading(plane, spot)

  // The spiral is here twice, so that a partner's place needn't wrap around.
  var brightness = [F32(0); 2 * place_count]
  for group in 0..place_count / sample_lanes {
    places = sunflower[group]
    var xs = [F32(0); sample_lanes], ys = [F32(0); sample_lanes]
    for k in 0..sample_lanes {
      xs[k] = spot.x + spot.size * (places.xs[k] * cosine - places.ys[k] * sine)
      ys[k] = spot.y + spot.size * (places.xs[k] * sine + places.ys[k] * cosine)
    }

    samples = plane.sample(xs, ys)
    for k in 0..sample_lanes { brightness[group * sample_lanes + k] = samples[k] }
    for k in 0..sample_lanes {
      brightness[place_count + group * sample_lanes + k] = samples[k]
    }
  }

  var descriptor = [u8(0); descriptor_bytes]
  for word in 0..descriptor_bytes / 2 {
    place = 16 * word % place_count
    partner = place + partner_steps[16 * word / place_count]
    bits = masks.bitmask_x16(k => brightness[place + k] < brightness[partner + k])
    descriptor[..].store_le16(2 * word, bits)
  }

  descriptor
}

pub fn is_too_small(format: Format) -> Bool { min(format.width, format.height) < min_side }

pub fn of_picture(picture: Picture) -> Pattern {
  claim if min(picture.format.width, picture.format.height) < 64 { fails :too_small }
  spec is_coarse = detail.are_coarse(picture.format, picture.format.rows(picture.raster))
  claim if is_coarse { fails } else { never fails :coarse(_) }
  claim if succeeds { are_different(result) }

  if is_too_small(picture.format) { fail TooLittle.too_small }

  // Even a coarse picture is described, since its refusal has to carry its spots.
  all = describe_strongest(scaling.scaled(picture))
  different = enough_different(all)
  if detail.is_coarse(picture) { fail TooLittle.coarse(all) }
  different
}

// The same, for a picture that's known to be neither too small nor coarse. That can't be told once
// it has been scaled.
pub fn of_detailed(take scaled: Plane) -> Pattern {
  claim never fails :coarse(_)
  claim if succeeds { are_different(result) }

  enough_different(describe_strongest(scaled))
}

// Describes the strongest spots, strongest first.
fn describe_strongest(take scaled: Plane) -> Pattern {
  levels = Levels(scaled)
  found = levels.spots()
  if found.size < min_spots { fail TooLittle.few_spots(found.size) }
  parallel.map(found.first_items(max_spots), spot => describe(levels.plane(spot.level), spot))
}

// Leaves out each spot that looks like an earlier one.
pub fn without_repeats(all: Pattern) -> List<Descriptor> {
  claim are_different(result)
  claim result.size <= all.size and every spot in result { all.has(spot) }
  claim if are_different(all) { result == all }

  probe = Probe(all)
  var kept = List<Descriptor>()
  for i, spot in all {
    invariant are_different(kept) and kept.size <= i
    invariant every one in kept { all[..i].has(one) }
    invariant if are_different(all) { kept == all[..i] }

    distances = probe.nearest(spot)
    if distances[..i].all(distance => distance > alike_bits) { kept.push(spot) }
  }

  kept
}

// Leaves out the repeats, and refuses the picture if too few spots are left.
fn enough_different(all: Pattern) -> Pattern {
  different = without_repeats(all)
  if different.size < min_spots { fail TooLittle.repeats(all) }
  different
}
