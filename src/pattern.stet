// Reduces a picture to its pattern: a binary descriptor for each of its strongest spots.
//
// Saved descriptors depend on every number here. After a change, old catalogs no longer match.
import ./hamming { Descriptor, descriptor_bits, descriptor_bytes }
import ./picture { Picture }
import ./plane { Plane }
import ./spots { Levels, Spot }

pub const min_spots = 32  // With fewer, a picture shows too little to tell one animal from another.
pub const max_spots = hamming.lanes

pub type Pattern = List<Descriptor> where min_spots <= it.size <= max_spots

// When a tiny picture is enlarged, its pixels' corners pass for spots, and they all look alike.
// Pictures of 16 by 16 random pixels matched each other.
const min_side = 64

pub type TooLittle = too_small | few_spots(Size)

pub fn TooLittle.message(self) -> Text {
  match self {
    :too_small => "it has to be at least {min_side} pixels each way"
    :few_spots(found) => "it shows {found.with_noun("spot", "spots")}, and {min_spots} are needed"
  }
}

// The places around a spot whose brightness is compared, in units of the spot's size. They're laid
// out like a sunflower's seeds, which cover a disc evenly.
const place_count = 128
const golden_angle: F32 = 2.399963

const places = List.filled_by(place_count, i => {
  radius = spots.surroundings * ((F32(i) + 0.5) / F32(place_count)).sqrt()
  (radius * (F32(i) * golden_angle).cos(), radius * (F32(i) * golden_angle).sin())
})

// Each place is compared with two others, which are this far along the spiral from it.
const partner_steps = [20, 51]

// A spot's heading is read from whole rings. The sunflower's places would be too uneven, and would
// give a different heading for each way that the animal faces.
const heading_rings: [F32; 3] = [1.5, 2.75, 4.0]

const compass =
  List.filled_by(24, i => (F32(15 * i).to_radians().cos(), F32(15 * i).to_radians().sin()))

// Returns the cosine and sine of the direction in which a spot's surroundings are palest. That
// turns with the animal, so it doesn't matter which way the animal faces.
fn heading(plane: Plane, spot: Spot) -> (F32, F32) {
  var right = F32(0), down = F32(0)
  for ring in heading_rings {
    for (x, y) in compass {
      brightness = plane.sample(spot.x + spot.size * ring * x, spot.y + spot.size * ring * y)
      right += brightness * x
      down += brightness * y
    }
  }

  angle = down.atan2(right)
  (angle.cos(), angle.sin())
}

// Each bit says which of two places is darker, which a change of light leaves as it was.
fn describe(plane: Plane, spot: Spot) -> Descriptor {
  (cosine, sine) = heading(plane, spot)
  brightness = places.map(
    ((x, y)) => plane.sample(
      spot.x + spot.size * (x * cosine - y * sine),
      spot.y + spot.size * (x * sine + y * cosine),
    )
  )

  var descriptor = [u8(0); descriptor_bytes]
  for bit in 0..descriptor_bits {
    place = bit % place_count
    partner = (place + partner_steps[bit / place_count]) % place_count
    if brightness[place] < brightness[partner] { descriptor[bit / 8] |= u8(1 << (bit % 8)) }
  }

  descriptor
}

pub fn of_picture(picture: Picture) -> Pattern {
  if min(picture.width, picture.height) < min_side { fail TooLittle.too_small }
  levels = Levels(picture)
  found = levels.spots()
  if found.size < min_spots { fail TooLittle.few_spots(found.size) }
  found.first_items(max_spots).map(spot => describe(levels.plane(spot.level), spot))
}
