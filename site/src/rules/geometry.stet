// Points and rectangles on the artwork.
//
// Lengths are whole thousandths of a pixel. That's fine enough for the slowest drift to look
// smooth, and lets "inside the artwork" be exact, with no rounding error to allow for.
import json { Json }

pub const per_pixel = 1000

const longest_side = 1_000_000
const farthest = longest_side * per_pixel

pub type Side = Int where 100 <= it <= longest_side, "must be from 100 to 1,000,000 pixels"

// The real drawing's size, in whole pixels.
pub data Artwork is Json { width: Side, height: Side }

pub data Point is Json { x: Int, y: Int }
pub data Rect is Json { x: Int, y: Int, width: Int, height: Int }

// What's saved may have been edited by hand, so its numbers are checked before they're added up.
pub type SavedRect = Rect where is_in_range(it)

fn is_in_range(rect: Rect) -> Bool {
  0 <= rect.x <= farthest
    and 0 <= rect.y <= farthest
    and 1 <= rect.width <= farthest
    and 1 <= rect.height <= farthest
}

pub fn Artwork.bounds(self) -> Rect {
  Rect { x: 0, y: 0, width: @width * per_pixel, height: @height * per_pixel }
}

// The nearest rectangle of whole pixels that's on the artwork.
pub fn Artwork.place(self, rect: Rect) -> Rect {
  claim @bounds().contains(result)

  // One that's on it already is only rounded.
  claim if @bounds().contains(rect) and rect.width >= 0 and rect.height >= 0 {
    (result.x - rect.x).abs() <= 1000
      and (result.y - rect.y).abs() <= 1000
      and (result.width - rect.width).abs() <= 1000
      and (result.height - rect.height).abs() <= 1000
  }

  width = whole_pixels(rect.width).clamp(1, @width)
  height = whole_pixels(rect.height).clamp(1, @height)
  x = whole_pixels(rect.x).clamp(0, @width - width)
  Rect.from_pixels(x, whole_pixels(rect.y).clamp(0, @height - height), width, height)
}

pub fn in_pixels(length: Int) -> F64 { F64(length) / F64(per_pixel) }
pub fn whole_pixels(length: Int) -> Int { (length + per_pixel / 2).floor_div(per_pixel) }

pub fn Rect.from_pixels(x: Int, y: Int, width: Int, height: Int) -> Rect {
  Rect { x: x * per_pixel, y: y * per_pixel, width: width * per_pixel, height: height * per_pixel }
}

pub fn Rect.around(center: Point, width: Int, height: Int) -> Rect {
  Rect { x: center.x - width / 2, y: center.y - height / 2, width, height }
}

pub fn Rect.between(a: Point, b: Point) -> Rect {
  Rect { x: min(a.x, b.x), y: min(a.y, b.y), width: (a.x - b.x).abs(), height: (a.y - b.y).abs() }
}

pub fn Rect.right(self) -> Int { @x + @width }
pub fn Rect.bottom(self) -> Int { @y + @height }
pub fn Rect.center(self) -> Point { Point { x: @x + @width / 2, y: @y + @height / 2 } }
pub fn Rect.shifted(self, dx: Int, dy: Int) -> Rect { Rect { ..self, x: @x + dx, y: @y + dy } }

pub fn Rect.stretched(self, from: Artwork, to: Artwork) -> Rect {
  Rect {
    x: @x * to.width / from.width,
    y: @y * to.height / from.height,
    width: @width * to.width / from.width,
    height: @height * to.height / from.height,
  }
}

pub fn Rect.corners(self) -> [Point; 4] {
  (right, bottom) = (@right(), @bottom())
  [
    Point { x: @x, y: @y },
    Point { x: right, y: @y },
    Point { x: right, y: bottom },
    Point { x: @x, y: bottom },
  ]
}

pub fn Rect.nearest(self, point: Point) -> Point {
  Point { x: point.x.clamp(@x, @right()), y: point.y.clamp(@y, @bottom()) }
}

pub fn Rect.has(self, point: Point) -> Bool { @nearest(point) == point }

pub fn Rect.contains(self, inner: Rect) -> Bool {
  @x <= inner.x and inner.right() <= @right() and @y <= inner.y and inner.bottom() <= @bottom()
}

pub fn Rect.overlap(self, other: Rect) -> Rect? {
  (x, y) = (max(@x, other.x), max(@y, other.y))
  (right, bottom) = (min(@right(), other.right()), min(@bottom(), other.bottom()))
  if right < x or bottom < y { return none }
  Rect { x, y, width: right - x, height: bottom - y }
}

pub fn Rect.size_text(self) -> Text { "{whole_pixels(@width)} × {whole_pixels(@height)}" }

// The larger of the distances across and down.
pub fn Point.distance_to(self, other: Point) -> Int {
  max((@x - other.x).abs(), (@y - other.y).abs())
}
