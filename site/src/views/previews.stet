// What each version shows at the playhead, with its framing values.
import ../rules/band
import ../rules/camera { Version }
import ../rules/geometry { in_pixels, whole_pixels }
import ../state/editor
import ../state/frames
import ../state/picture
import ../state/playback
import ./overlay { Outline }
import ./stand_in { StandIn, Viewport }

pub view Previews() {
  <section class="previews" aria-label="Previews">
    for version in Version.all { <Preview version={version}/> }
  </section>
}

view Preview(version: Version) {
  live frame = frames.rect_at(version, playback.frame)
  live quality = editor.plan.quality
  live band_percent = editor.plan.band_percent(version)

  <figure class="preview is-{version.name}">
    <Viewport class="screen" area={@frame} role="img" aria-label="{version.label} preview">
      <StandIn/>
      if editor.plan.backdrop == :paper or picture.is_missing { <SubjectBlocks/> }
      if @band_percent > 0 {
        <Outline class="band" area={band.area(@frame, @band_percent)}/>
      }
    </Viewport>
    if @quality.is_soft(version, @frame) {
      <span class="soft-mark">"Soft {@quality.resolution.enlargement(version, @frame)}%"</span>
    }
    <figcaption>
      <b>{version.label}</b>
      <span>" {@frame.size_text()} "</span>
      <span>"at {whole_pixels(@frame.x)}, {whole_pixels(@frame.y)}"</span>
    </figcaption>
  </figure>
}

// With no picture, the subjects themselves give the previews something to travel between.
view SubjectBlocks() {
  for id, subject in editor.plan.subjects key id {
    area = subject.area
    letter = min(area.height / 3, area.width * 4 / 3 / (subject.name.char_count() + 2))
    <Outline class="block" area={area}/>
    <text
      x={in_pixels(area.center().x)}
      y={in_pixels(area.center().y)}
      font-size={in_pixels(letter)}
    >
      {subject.name}
    </text>
  }
}
