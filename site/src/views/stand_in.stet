// Draws the stand-in for the artwork, inside an <svg> whose units are the artwork's pixels.
import ../rules/geometry { Rect, in_pixels }
import ../state/editor

pub view StandIn() {
  live artwork = editor.plan.artwork

  <rect width={@artwork.width} height={@artwork.height} fill="#f3ecdc"/>
  if editor.plan.backdrop == :harbor {
    <image
      href="/harbor.svg"
      width={@artwork.width}
      height={@artwork.height}
      preserveAspectRatio="none"
    />
  }
}

// An <svg> that shows this part of the artwork.
pub view Viewport(area: Rect, children: view(), ...svg) {
  <svg
    viewBox="{in_pixels(area.x)} {in_pixels(area.y)} {in_pixels(area.width)} {in_pixels(area.height)}"
    ...
  >
    children()
  </svg>
}
