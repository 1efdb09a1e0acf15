// The part of the artwork that the stage shows. Magnifying it doesn't change the plan.
import extra/gestures { Motion }
import extra/zoomable/zoom { Extent, Zoom }
import ./geometry { Artwork, Point, Rect }

pub const most_zoom = 16.0

pub data Desk { artwork: Artwork, zoom: Zoom }

// The stage's size, in the screen's pixels.
pub data Screen { width: F64, height: F64 }

// A margin keeps the handles of a frame at the artwork's edge within reach.
fn Desk.area(self) -> Rect {
  bounds = @artwork.bounds()
  Rect.around(bounds.center(), bounds.width * 106 / 100, bounds.height * 108 / 100)
}

// The stage fits this rectangle in its middle, and fills any room to spare with what's beside it.
pub fn Desk.window(self) -> Rect {
  area = @area()
  (width, height) = (F64(area.width), F64(area.height))
  center = Point { x: area.x + rounded(width * @zoom.x), y: area.y + rounded(height * @zoom.y) }
  Rect.around(center, rounded(width / @zoom.scale), rounded(height / @zoom.scale))
}

// The length on the artwork that this many of the screen's pixels cover.
pub fn Desk.length_of(self, pixels: F64, screen: Screen) -> Int {
  rounded(pixels / (@fitted_scale(screen) * @zoom.scale))
}

pub fn Desk.point_at(self, x: F64, y: F64, screen: Screen) -> Point {
  center = @window().center()
  Point {
    x: center.x + @length_of(x - screen.width / 2.0, screen),
    y: center.y + @length_of(y - screen.height / 2.0, screen),
  }
}

pub fn Desk.zoom_after(self, motion: Motion, screen: Screen) -> Zoom {
  (area, scale) = (@area(), @fitted_scale(screen))
  across = Extent(screen.width, F64(area.width) * scale)
  down = Extent(screen.height, F64(area.height) * scale)
  var moved = @zoom
  moved.follow(motion, across, down, most_zoom)
  moved
}

fn Desk.fitted_scale(self, screen: Screen) -> F64 {
  min(screen.width / F64(@area().width), screen.height / F64(@area().height))
}

fn rounded(length: F64) -> Int { length.round().to_int_clamped() }
