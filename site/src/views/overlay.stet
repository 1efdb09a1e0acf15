// What the stage draws over the stand-in.
import ../rules/camera { Version }
import ../rules/geometry { Point, Rect, in_pixels }
import ../state/editor
import ../state/frames
import ../state/playback
import ../state/tools

const most_trail_dots = 240

pub view Outline(area: Rect, ...rect) {
  <rect
    x={in_pixels(area.x)}
    y={in_pixels(area.y)}
    width={in_pixels(area.width)}
    height={in_pixels(area.height)}
    ...
  />
}

pub view SubjectOutlines() {
  for id, subject in editor.plan.subjects key id {
    <Outline
      class="line subject"
      class.selected={tools.tool == :subjects and tools.selected == id}
      area={subject.area}
    />
  }
}

// Both frames at the playhead, with every keyframe's framing and the way between them.
pub view CameraOutlines() {
  live bounds = editor.plan.artwork.bounds()
  live route = trail(frames.wide)

  <mask id="out-of-frame">
    <Outline area={@bounds} fill="white"/>
    for version in Version.all {
      <Outline area={frames.rect_at(version, playback.frame)} fill="black"/>
    }
  </mask>
  <Outline class="shade" area={@bounds} mask="url(#out-of-frame)"/>
  for index, keyframe in editor.plan.timeline.keyframes key index {
    area = editor.plan.frame_of(keyframe.shot, :wide)
    <Outline class="line framing-edge" area={area}/>
    <Outline class="line framing" area={area}/>
  }
  <path class="line trail-edge" d={@route}/>
  <path class="line trail" d={@route}/>
  <Outline class="line frame is-tall" area={frames.rect_at(:tall, playback.frame)}/>
  <Outline class="line frame is-wide" area={frames.rect_at(:wide, playback.frame)}/>
}

// A line of no length is drawn as just its caps, which keep their size on the screen.
pub view Handles(area: Rect) {
  <path class="line handle-edge" d={dots(area.corners())}/>
  <path class="line handle" d={dots(area.corners())}/>
}

fn dots(points: [Point]) -> Text {
  points.map(point => "M{in_pixels(point.x)} {in_pixels(point.y)}h0").join("")
}

// The dots are evenly spaced in time, so they spread out where the camera is fast.
fn trail(rects: [Rect]) -> Text {
  dots(rects.chunks(rects.size.ceil_div(most_trail_dots)).map(chunk => chunk[0].center()))
}

// Names are HTML, so that they keep their size however the stage is magnified.
pub view Labels(window: Rect) {
  <div class="labels" style.--shape={F64(window.width) / F64(window.height)} aria-hidden="true">
    for id, subject in editor.plan.subjects key id {
      <Label class="subject-name" window={window} area={subject.area} text={subject.name}/>
    }
    if tools.tool == :camera {
      for index, keyframe in editor.plan.timeline.keyframes key index {
        <Label
          class="keyframe-number"
          window={window}
          area={editor.plan.frame_of(keyframe.shot, :wide)}
          text="{index + 1}"
        />
      }
    }
  </div>
}

view Label(window: Rect, area: Rect, text: Str, ...span) {
  <span
    style.left="{F64(area.x - window.x) * 100.0 / F64(window.width)}%"
    style.top="{F64(area.y - window.y) * 100.0 / F64(window.height)}%"
    ...
  >
    {text}
  </span>
}
