// Lines through a list of points, for drawing routes and driving along them.
import math { tau }
import ./streets { Point }

const corner_radius = 15.0
const steps_per_corner = 6

// The heading is in degrees, clockwise from east.
pub data Pose { point: Point, heading: F64 }

fn distance(from: Point, to: Point) -> F64 { (to.x - from.x).hypot(to.y - from.y) }

fn between(from: Point, to: Point, share: F64) -> Point {
  Point { x: from.x + (to.x - from.x) * share, y: from.y + (to.y - from.y) * share }
}

// Where a rounded corner meets the straight line to its neighbor.
fn corner_end(corner: Point, neighbor: Point) -> Point {
  between(corner, neighbor, min(0.5, corner_radius / distance(corner, neighbor)))
}

pub fn with_round_corners(points: [Point]) -> List<Point> {
  var rounded: List<Point> = [points[0]]
  for index in 1..points.size - 1 {
    corner = points[index]
    (start, end) = (corner_end(corner, points[index - 1]), corner_end(corner, points[index + 1]))
    for step in 0..=steps_per_corner {
      share = F64(step) / F64(steps_per_corner)
      rounded.push(between(between(start, corner, share), between(corner, end, share), share))
    }
  }

  rounded.push(points[points.size - 1])
  rounded
}

// Where a van is once it has driven this share of the line, from 0 to 1.
pub fn pose_along(points: [Point], share: F64) -> Pose {
  lengths = List.filled_by(points.size - 1, leg => distance(points[leg], points[leg + 1]))
  var remaining = lengths.sum() * share, leg = 0
  while leg < lengths.size - 1 and remaining >= lengths[leg] {
    remaining -= lengths[leg]
    leg += 1
  }

  (from, to) = (points[leg], points[leg + 1])
  heading = (to.y - from.y).atan2(to.x - from.x) * 360.0 / tau
  Pose { point: between(from, to, remaining / lengths[leg]), heading }
}

pub fn svg_path(points: [Point]) -> Text {
  "M " + points.map(point => "{point.x.to_fixed(1)} {point.y.to_fixed(1)}").join(" L ")
}
