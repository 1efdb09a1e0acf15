// The artwork, with the subjects and the camera drawn over it.
import browser
import extra/gestures
import extra/zoomable/buttons { Buttons }
import ../rules/desk { Screen, most_zoom }
import ../rules/geometry { Point }
import ../rules/grip { Grip }
import ../state/editor
import ../state/magnifier
import ../state/tools
import ./overlay { CameraOutlines, Handles, Labels, SubjectOutlines }
import ./stand_in { StandIn, Viewport }
import ./typing

var pointers = gestures.Pointers()
var cursor: Literal = "crosshair"

fn screen_of(event: PointerEvent) -> Screen { Screen { width: event.width, height: event.height } }

fn point_of(event: PointerEvent) -> Point {
  magnifier.surface.point_at(event.x, event.y, screen_of(event))
}

fn reach_of(event: PointerEvent) -> Int {
  magnifier.surface.length_of(if event.touch { 22.0 } else { 10.0 }, screen_of(event))
}

fn press(event: PointerEvent) {
  if event.button != 0 { return }
  @pointers.press(event)

  // A second finger turns the edit into a pinch.
  if @pointers.count() == 1 {
    tools.press(point_of(event), reach_of(event))
  } else {
    editor.cancel()
  }
}

fn follow(event: PointerEvent) {
  if @pointers.count() == 0 {
    @cursor = cursor_for(Grip.at(point_of(event), tools.target, reach_of(event)))
  }

  motion = @pointers.move(event) else return
  if motion.pointer_count == 1 {
    tools.pull(point_of(event))
  } else {
    magnifier.follow(motion, screen_of(event))
  }
}

fn lift(event: PointerEvent) {
  tools.release()
  if @pointers.lift(event) { tools.tap(point_of(event)) }
}

fn cursor_for(held: Grip) -> Literal {
  :stretch(anchor, corner) = held else return "move"
  if held.is_new() { return "crosshair" }
  if (anchor.x < corner.x) == (anchor.y < corner.y) { "nwse-resize" } else { "nesw-resize" }
}

fn turn_wheel(event: PointerEvent) {
  // A stage that has nowhere to pan leaves the wheel to scroll the page.
  if magnifier.magnified.scale == 1.0 and not (event.ctrl or event.meta) { return }
  event.prevent_default()
  magnifier.follow(gestures.wheel(event), screen_of(event))
}

pub view Stage() {
  <div class="stage" on.mount={typing.enter_before_press_on(element)}>
    <Viewport
      id="stage"
      area={magnifier.surface.window()}
      role="img"
      aria-label="Stage"
      style.cursor={@cursor}
      on.pointerdown={press(event)}
      on.pointermove={follow(event)}
      on.pointerup={lift(event)}
      on.pointercancel={
        @pointers.cancel(event)
        editor.cancel()
      }
      on.wheel={turn_wheel(event)}
    >
      <StandIn/>
      if tools.tool == :camera { <CameraOutlines/> }
      <SubjectOutlines/>
      if tools.target is some(area) { <Handles area={area}/> }
    </Viewport>
    <Labels window={magnifier.surface.window()}/>
  </div>
  <div class="magnifier">
    <Buttons
      can_zoom_in={magnifier.magnified.scale < most_zoom}
      can_zoom_out={magnifier.magnified.scale > 1.0}
      on.zoom={magnifier.step(scale: value)}
    />
  </div>
}
