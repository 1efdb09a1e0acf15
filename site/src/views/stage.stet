// The artwork, with the subjects and the camera drawn over it.
import page
import extra/gestures { Motion }
import extra/zoomable/buttons { Buttons }
import extra/zoomable/zoom { Zoom }
import ../rules/desk { Desk, Screen, most_zoom }
import ../state/editor
import ./overlay { CameraOutlines, Labels, SubjectOutlines }
import ./stand_in { StandIn, Viewport }

var magnified = Zoom()

live surface = Desk { artwork: editor.plan.artwork, zoom: @magnified }

fn screen_of(event: PointerEvent) -> Screen { Screen { width: event.width, height: event.height } }

fn turn_wheel(event: PointerEvent) {
  // A stage that has nowhere to pan leaves the wheel to scroll the page.
  if @magnified.scale == 1.0 and not (event.ctrl or event.meta) { return }
  event.prevent_default()
  @magnified = @surface.zoom_after(gestures.wheel(event), screen_of(event))
}

fn magnify(scale: F64) {
  box = page.rect("#stage") else return
  motion = Motion { x: box.width / 2.0, y: box.height / 2.0, scale }
  @magnified = @surface.zoom_after(motion, Screen { width: box.width, height: box.height })
}

pub view Stage() {
  <div class="stage">
    <Viewport
      id="stage"
      area={@surface.window()}
      role="img"
      aria-label="Stage"
      on.wheel={turn_wheel(event)}
    >
      <StandIn/>
      <CameraOutlines/>
      <SubjectOutlines/>
    </Viewport>
    <Labels window={@surface.window()}/>
    <Buttons
      can_zoom_in={@magnified.scale < most_zoom}
      can_zoom_out={@magnified.scale > 1.0}
      on.zoom={magnify(value)}
    />
  </div>
}
