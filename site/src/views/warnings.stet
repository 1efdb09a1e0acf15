import browser
import icons { Icon }
import ../rules/camera { Version }
import ../rules/covering { Covered }
import ../rules/softness { Stretch }
import ../rules/speed { FastMove }
import ../rules/widening
import ../state/editor
import ../state/frames
import ../state/playback
import ../state/retiming
import ../state/warnings
import ./pressing

pub view Warnings() {
  <header class="panel-heading">
    <h2 aria-live="polite">
      if warnings.count == 0 {
        "No warnings"
      } else {
        {warnings.count.with_noun("warning", "warnings")}
      }
    </h2>
  </header>
  if warnings.count == 0 {
    <p class="all-clear">
      <Icon name={icons.circle_check}/>
      "No frame is enlarged past {editor.plan.quality.tolerance}%, and every held subject fits."
    </p>
  }
  <ul tabindex="-1" on.mount={pressing.click_only_what_was_pressed(element)}>
    for (version, id) in warnings.too_large key (version, id) {
      <TooLarge version={version} id={id}/>
    }
    for found in warnings.covered key found.id { <UnderCaptions found={found}/> }
    for (version, stretch) in warnings.soft key (version, stretch.first, stretch.last) {
      <Soft version={version} stretch={stretch}/>
    }
    for fast in warnings.fast_moves key editor.plan.timeline.move_ends(fast.index) {
      <TooFast fast={fast}/>
    }
  </ul>
}

view TooLarge(version: Version, id: Int) {
  subject = editor.plan.subjects.get(id) else return
  first_hold = editor.plan.timeline.keyframes.first_where(it => it.shot.subject == id) else return
  (width, height) = editor.plan.camera(version).room()

  <li class="is-{version.name}">
    <button class="plain message" on.click={playback.seek(first_hold.arrives)}>
      <b>"{version.label}: "</b>"{subject.name} is too large to fit "
      <small>"It's {subject.area.size_text()}, and the largest frame is {width} × {height}."</small>
    </button>
  </li>
}

view UnderCaptions(found: Covered) {
  subject = editor.plan.subjects.get(found.id) else return

  <li class="is-tall">
    <button class="plain message" on.click={playback.seek(found.worst)}>
      <b>"Tall: "</b>"{subject.name} is under the captions "
      <small>"As much as {found.percent}% of its height is covered."</small>
    </button>
  </li>
}

view Soft(version: Version, stretch: Stretch) {
  live rate = editor.plan.timeline.rate
  live percent =
    editor.plan.quality.resolution.enlargement(version, frames.rect_at(version, stretch.worst))

  <li class="is-{version.name}">
    <button class="plain message" on.click={playback.seek(stretch.worst)}>
      <b>"{version.label}: "</b>
      "soft from {@rate.time_text(stretch.first)} to {@rate.time_text(stretch.last)} "
      <small>"The artwork is enlarged to as much as {@percent}%."</small>
    </button>
    if widening.can_be_sharp(editor.plan, version) {
      <button
        class="small"
        data-tip="Widen these keyframes just enough to be sharp"
        on.click={editor.change(it => widening.widen(edit it, version, stretch))}
      >
        "Widen"
      </button>
    } else {
      <small class="hopeless">"Needs larger artwork"</small>
    }
  </li>
}

view TooFast(fast: FastMove) {
  rate = editor.plan.timeline.rate
  (first, last) = editor.plan.timeline.move_ends(fast.index)

  <li class="is-{fast.version.name}">
    <button class="plain message" on.click={playback.seek((first + last) / 2)}>
      <b>"{fast.version.label}: "</b>
      "too fast from {rate.time_text(first)} to {rate.time_text(last)} "
      <small>"Its speed reaches {fast.speed}%."</small>
    </button>
    <button
      class="small"
      data-tip="Lengthen this move just enough, and shift all that's later"
      on.click={retiming.slow_down(fast.index)}
    >
      "Slow down"
    </button>
  </li>
}
