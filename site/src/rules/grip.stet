// What a drag does to a rectangle, which depends on where it took hold.
import ./camera { Version }
import ./geometry { Point, Rect }

// To draw a new rectangle is to stretch one whose corners begin at the same point.
pub type Grip = whole(Rect) | stretch(anchor: Point, corner: Point)

// `reach` is how far from a corner a press still takes hold of it.
pub fn Grip.at(point: Point, target: Rect?, reach: Int) -> Grip {
  rect = target else return :stretch(point, point)

  // The middle of a small rectangle has to stay free for moving it.
  allowed = if rect.has(point) { min(reach, min(rect.width, rect.height) / 3) } else { reach }
  corner = rect.corners().min_by(it => it.distance_to(point)) else panic("there are four corners")
  if corner.distance_to(point) <= allowed {
    opposite = Point { x: rect.x + rect.right() - corner.x, y: rect.y + rect.bottom() - corner.y }
    return :stretch(opposite, corner)
  }

  if rect.has(point) { :whole(rect) } else { :stretch(point, point) }
}

pub fn Grip.is_new(self) -> Bool { self is :stretch(anchor, corner) and anchor == corner }

// A stretched rectangle is cut off at `bounds`, and is none if it's all outside them. A whole one
// is left for its owner to slide back in.
pub fn Grip.pulled(self, dx: Int, dy: Int, bounds: Rect) -> Rect? {
  // What's drawn is just the part of the artwork that lies between the anchor and the pointer.
  claim if self is :stretch(anchor, corner) {
    every point: Point {
      covers(result, point)
        == (covers(bounds, point)
          and is_between(point.x, anchor.x, corner.x + dx)
          and is_between(point.y, anchor.y, corner.y + dy))
    }
  }

  match self {
    :whole(rect) => rect.shifted(dx, dy)
    :stretch(anchor, corner) =>
      bounds.overlap(Rect.between(anchor, Point { x: corner.x + dx, y: corner.y + dy }))
  }
}

spec fn covers(area: Rect?, point: Point) -> Bool {
  rect = area else return false
  rect.x <= point.x <= rect.x + rect.width and rect.y <= point.y <= rect.y + rect.height
}

spec fn is_between(value: Int, a: Int, b: Int) -> Bool { a <= value <= b or b <= value <= a }

// The same, but the rectangle grows away from its anchor until it's 16:9.
pub fn Grip.pulled_wide(self, dx: Int, dy: Int, bounds: Rect) -> Rect? {
  rect = try @pulled(dx, dy, bounds)
  :stretch(anchor, _) = self else return rect
  scale = Version.wide.scale_to_cover(rect)
  (width, height) = (scale * Version.wide.across, scale * Version.wide.down)
  x = if rect.x < anchor.x { rect.right() - width } else { rect.x }
  y = if rect.y < anchor.y { rect.bottom() - height } else { rect.y }
  Rect { x, y, width, height }
}
