// What each version shows at the playhead, with its framing values.
import ../rules/camera { Version }
import ../rules/geometry { whole_pixels }
import ../state/editor
import ../state/playback
import ./stand_in { StandIn, Viewport }

pub view Previews() {
  <section class="previews" aria-label="Previews">
    for version in Version.all { <Preview version={version}/> }
  </section>
}

view Preview(version: Version) {
  live frame = editor.rect_at(version, playback.frame)
  live quality = editor.plan.quality

  <figure class="preview is-{version.name}">
    <Viewport class="screen" area={@frame} role="img" aria-label="{version.label} preview">
      <StandIn/>
    </Viewport>
    if @quality.is_soft(version, @frame) {
      <span class="soft-mark">"Soft {@quality.resolution.enlargement(version, @frame)}%"</span>
    }
    <figcaption>
      <b>{version.label}</b>
      <span>" {@frame.size_text()} "</span>
      <span>"at {whole_pixels(@frame.x)}, {whole_pixels(@frame.y)}"</span>
    </figcaption>
  </figure>
}
