// The shapes of stains. They're drawn from a seed, so every print of a stain has the same shape.
import math { tau }
import random { Rng }
import ../rules/towel { Stain }
import ./camera { Point }

// SVG paths, in which a square is 100 units and the patch's top left corner is the origin.
pub data Splash { outline: Text, pool: Text, glints: Text }

// A point on the way round a patch, with the direction of travel and the direction into the patch.
data Station { point: Point, heading: Point, inward: Point }

// The whole splash that this stain is a part of. It reaches well into every square of the patch.
pub fn splash_of(stain: Stain) -> Splash {
  patch = stain.patch
  var rng = random.new(1000 * stain.ticket + 50 * Int(stain.mess) + 7 * patch.left + patch.top)

  // A strip that's one square wide has less room for bays.
  is_strip = min(patch.width(), patch.height()) == 1
  (deepest_bay, deepest_pool) = if is_strip { (26.0, 22.0) } else { (38.0, 40.0) }
  var shore = List<Point>(), pool = List<Point>(), drops = "", glints = ""
  for station in stations_round(100.0 * F64(patch.width()), 100.0 * F64(patch.height())) {
    depth = between(edit rng, 12.0, deepest_bay)
    if depth > 18.0 and rng.chance(0.7) {
      shore += finger(station, depth + 6.0, edit rng)
    } else {
      shore.push(station.at(0.0, depth))
      drops += blob(station.at(0.0, depth / 2.0 - 3.0), depth / 5.0, edit rng)
    }

    pool.push(station.at(0.0, depth + between(edit rng, 10.0, deepest_pool)))
    if rng.chance(0.2) { glints += glint(station, depth + 12.0) }
  }

  Splash { outline: smooth(shore) + drops, pool: smooth(pool), glints }
}

fn glint(station: Station, depth: F64) -> Text {
  (from, to) = (station.at(-7.0, depth + 5.0), station.at(7.0, depth + 4.0))
  "M{text_of(from)}Q{text_of(station.at(0.0, depth))} {text_of(to)}"
}

fn Station.at(self, ahead: F64, depth: F64) -> Point {
  along(along(@point, @heading, ahead), @inward, depth)
}

// Stations that go clockwise round a rectangle, and cut its corners.
fn stations_round(width: F64, height: F64) -> List<Station> {
  var stations = List<Station>()
  for (corner, heading, length) in [
    (Point { x: 0.0, y: 0.0 }, Point { x: 1.0, y: 0.0 }, width),
    (Point { x: width, y: 0.0 }, Point { x: 0.0, y: 1.0 }, height),
    (Point { x: width, y: height }, Point { x: -1.0, y: 0.0 }, width),
    (Point { x: 0.0, y: height }, Point { x: 0.0, y: -1.0 }, height),
  ] {
    slant = turned(heading, -tau / 8.0)
    diagonal = turned(heading, tau / 8.0)
    stations.push(Station {
      point: along(corner, diagonal, 26.0),
      heading: slant,
      inward: diagonal,
    })

    var distance = 75.0
    while distance < length - 50.0 {
      stations.push(Station {
        point: along(corner, heading, distance),
        heading,
        inward: turned(heading, tau / 4.0),
      })

      distance += 50.0
    }
  }

  stations
}

// A lobe with a narrow neck, where the sauce has run out toward the edge.
fn finger(station: Station, depth: F64, edit rng: Rng) -> List<Point> {
  (girth, lean, tip) =
    (between(edit rng, 10.0, 22.0), between(edit rng, -12.0, 12.0), between(edit rng, 1.0, 12.0))
  [
    station.at(-0.5 * girth, depth),
    station.at(lean - girth, tip),
    station.at(lean + girth, tip),
    station.at(0.5 * girth, depth),
  ]
}

fn blob(center: Point, radius: F64, edit rng: Rng) -> Text {
  var points = List<Point>()
  for step in 0..7 {
    angle = tau * F64(step) / 7.0
    points.push(
      along(center, Point { x: angle.cos(), y: angle.sin() }, radius * between(edit rng, 0.7, 1.4))
    )
  }

  smooth(points)
}

// A closed curve that bends toward each point.
fn smooth(points: [Point]) -> Text {
  var path = "M{text_of(halfway(points[points.size - 1], points[0]))}"
  for index, point in points {
    path += "Q{text_of(point)} {text_of(halfway(point, points[(index + 1) % points.size]))}"
  }

  path + "Z"
}

fn between(edit rng: Rng, low: F64, high: F64) -> F64 { low + (high - low) * rng.float() }

fn along(start: Point, heading: Point, length: F64) -> Point {
  Point { x: start.x + heading.x * length, y: start.y + heading.y * length }
}

fn halfway(a: Point, b: Point) -> Point { a.toward(b, 0.5) }

fn text_of(point: Point) -> Text { "{point.x.to_fixed(1)} {point.y.to_fixed(1)}" }

fn turned(heading: Point, angle: F64) -> Point {
  Point {
    x: heading.x * angle.cos() - heading.y * angle.sin(),
    y: heading.x * angle.sin() + heading.y * angle.cos(),
  }
}
