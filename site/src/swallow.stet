// The weathervane is a swallow folded from copper sheet. It turns about its pole as a real one
// does, so it's modeled in three dimensions and drawn from a little above.
import ./layout { Point }

// A heading is in degrees. At 0 the swallow faces the player, at 90 the sea and at -90 the town.
// The slightest lean is a wide swing, since that's enough to change her answer.
pub fn heading_for(lean: Int) -> F64 {
  if lean == 0 { 0.0 } else { F64(lean).sign() * 30.0 + F64(lean) * 10.0 }
}

pub data Swing { heading: F64, speed: F64 = 0.0 }

// The vane moves as if on a weak spring, so it overshoots a little before it settles.
pub fn Swing.advance(edit self, target: F64, seconds: F64) {
  @speed += (26.0 * (target - @heading) - 4.5 * @speed) * seconds
  @heading += @speed * seconds
  if (target - @heading).abs() < 0.1 and @speed.abs() < 0.5 { self = Swing { heading: target } }
}

// Doubts make it tremble, though never so far that it seems to mean another lean.
pub fn tremble(milliseconds: F64) -> F64 {
  2.0 * (milliseconds / 430.0).sin() + 1.6 * (milliseconds / 170.0).sin()
}

// A corner is measured forward, upward and sideways from the top of the pole.
type Corner = (F64, F64, F64)

data Plate { corners: List<Corner>, lightness: F64 }

// These are one half of the bird, and the other half is their mirror image.
const plates: List<Plate> = [
  // The head and the throat.
  Plate { corners: [(78, 53, 0), (48, 68, 0), (46, 52, 13)], lightness: 56 },
  Plate { corners: [(48, 68, 0), (27, 54, 0), (46, 52, 13)], lightness: 48 },
  Plate { corners: [(78, 53, 0), (46, 52, 13), (55, 34, 0)], lightness: 35 },
  // The back and the breast.
  Plate { corners: [(27, 54, 0), (-2, 32, 0), (14, 18, 19), (46, 52, 13)], lightness: 43 },
  Plate { corners: [(46, 52, 13), (14, 18, 19), (28, 2, 0), (55, 34, 0)], lightness: 86 },
  Plate { corners: [(-2, 32, 0), (-42, 0, 0), (-36, -6, 7), (14, 18, 19)], lightness: 39 },
  Plate { corners: [(14, 18, 19), (-36, -6, 7), (-30, -16, 0), (28, 2, 0)], lightness: 76 },
  // The wing.
  Plate { corners: [(28, 44, 12), (22, 76, 50), (-4, 38, 54), (2, 18, 16)], lightness: 59 },
  Plate { corners: [(22, 76, 50), (-56, 66, 126), (-4, 38, 54)], lightness: 47 },
  // One fork of the tail.
  Plate { corners: [(-38, 2, 0), (-32, -6, 9), (-108, -52, 34), (-54, -26, 0)], lightness: 50 },
]

pub data Facet { outline: Text, lightness: F64, nearness: F64 }

// The plates as they look at this heading, from the farthest to the nearest.
pub fn facets(heading: F64) -> List<Facet> {
  halves = plates.flat_map(plate => [facet(plate, 1.0, heading), facet(plate, -1.0, heading)])
  halves.sorted_by(it => it.nearness.to_int_clamped())
}

fn facet(plate: Plate, half: F64, heading: F64) -> Facet {
  seen = plate.corners.map(((forward, up, aside)) => project((forward, up, aside * half), heading))
  Facet {
    outline: seen.map(it => it.0.text()).join(" "),
    lightness: plate.lightness + 5.0 * half * (heading + 50.0).to_radians().cos(),
    nearness: seen.sum(it => it.1) / F64(seen.size),
  }
}

// Gives where a corner is drawn, and how near it is to the eye.
fn project(corner: Corner, heading: F64) -> (Point, F64) {
  (forward, up, aside) = corner
  (sine, cosine) = (heading.to_radians().sin(), heading.to_radians().cos())
  toward_us = forward * cosine - aside * sine
  (
    Point(forward * sine + aside * cosine, 0.26 * toward_us - 0.96 * up),
    0.96 * toward_us + 0.26 * up,
  )
}

// A point on the level of the dial, so far from the pole along a heading.
pub fn on_dial(heading: F64, distance: F64) -> Point { project((distance, 0.0, 0.0), heading).0 }

const arrow: List<Corner> = [
  (118, 0, 0), (76, 0, 19), (84, 0, 4), (-60, 0, 4), (-72, 0, 17), (-104, 0, 17), (-92, 0, 0),
]

// The arrow that turns with the swallow, and marks her lean on the dial.
pub fn arrow_outline(heading: F64) -> Text {
  mirrored = arrow.reversed().map(((forward, up, aside)) => (forward, up, -aside))
  (arrow + mirrored).map(corner => project(corner, heading).0.text()).join(" ")
}
