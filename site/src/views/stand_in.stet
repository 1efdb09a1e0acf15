// Draws the stand-in for the artwork, inside an <svg> whose units are the artwork's pixels.
import ../rules/geometry { Artwork, Rect, in_pixels }
import ../rules/sketch { Stroke }
import ../state/editor
import ../state/picture

pub view StandIn() {
  live artwork = editor.plan.artwork

  <rect class="paper" width={@artwork.width} height={@artwork.height}/>
  if editor.plan.backdrop == :harbor {
    <image
      href="/harbor.svg"
      width={@artwork.width}
      height={@artwork.height}
      preserveAspectRatio="none"
    />
  }
  if picture.shown is some(file) {
    <foreignObject width={@artwork.width} height={@artwork.height}>
      <img file={file} alt=""/>
    </foreignObject>
  }
  for index, stroke in editor.plan.sketch key index {
    <PencilLine stroke={stroke} artwork={@artwork}/>
  }
}

view PencilLine(stroke: Stroke, artwork: Artwork) {
  <polyline
    class="pencil"
    points={stroke.points(artwork)}
    stroke-width={F64(artwork.width * artwork.height).sqrt() / 330.0}
  />
}

// An <svg> that shows this part of the artwork.
pub view Viewport(area: Rect, children: view(), ...svg) {
  <svg
    viewBox="{in_pixels(area.x)} {in_pixels(area.y)} {in_pixels(area.width)} {in_pixels(area.height)}"
    ...
  >
    children()
  </svg>
}
