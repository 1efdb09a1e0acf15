import ./geometry { Point, Rect }

// These take whole pixels.
pub fn point(x: Int, y: Int) -> Point { Point { x: x * 1000, y: y * 1000 } }

pub fn rect(x: Int, y: Int, width: Int, height: Int) -> Rect {
  Rect { x: x * 1000, y: y * 1000, width: width * 1000, height: height * 1000 }
}
