// Which part of the artwork the stage shows.
import page
import extra/gestures { Motion }
import extra/zoomable/zoom { Zoom }
import ../rules/desk { Desk, Screen }
import ./editor

pub var magnified = Zoom()
pub live surface = Desk { artwork: editor.plan.artwork, zoom: @magnified }

pub fn follow(motion: Motion, screen: Screen) { @magnified = @surface.zoom_after(motion, screen) }

// For a button or a key. It zooms about the stage's middle, and looks along by tenths of its size.
pub fn step(scale: F64 = 1.0, right: F64 = 0.0, down: F64 = 0.0) {
  box = page.rect("#stage") else return
  (dx, dy) = (-right * box.width / 10.0, -down * box.height / 10.0)
  motion = Motion { x: box.width / 2.0, y: box.height / 2.0, dx, dy, scale }
  follow(motion, Screen { width: box.width, height: box.height })
}
