// Pencil lines on the stand-in. They're kept as shares of its size, so they stretch with it.
import json { Json }
import ./geometry { Artwork, Point }

const whole = 10_000

pub type Share = Int where 0 <= it <= whole
pub data Stroke is Json { spots: List<(Share, Share)> = [] }

// A point that's off the artwork is drawn at its edge, and one that has hardly moved is left out.
pub fn Stroke.extend_to(edit self, point: Point, artwork: Artwork) {
  bounds = artwork.bounds()
  inside = bounds.nearest(point)
  (x, y) = (inside.x * whole / bounds.width, inside.y * whole / bounds.height)
  if @spots.last() is some((last_x, last_y)) and (x - last_x).abs() + (y - last_y).abs() < 12 {
    return
  }

  @spots.push((x, y))
}

// As an SVG polyline's points, in pixels.
pub fn Stroke.points(self, artwork: Artwork) -> Text {
  @spots.map(((x, y)) => "{along(x, artwork.width)},{along(y, artwork.height)}").join(" ")
}

fn along(share: Share, side: Int) -> F64 { F64(share * side) / F64(whole) }
