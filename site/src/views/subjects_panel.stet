import icons { Icon }
import ../rules/geometry { Rect }
import ../rules/subjects
import ../state/editor
import ../state/playback
import ../state/retiming
import ../state/tools
import ./number_fields { LengthField }

fn add_subject() {
  (id, bounds) = (subjects.unused_id(editor.plan), editor.plan.artwork.bounds())
  side = min(bounds.width, bounds.height) / 5
  editor.change(it => subjects.mark(edit it, id, Rect.around(bounds.center(), side, side)))
  tools.select(id)
}

pub view SubjectsPanel() {
  <header class="panel-heading">
    <h2>{editor.plan.subjects.size.with_noun("subject", "subjects")}</h2>
    <button class="ghost small" on.click={add_subject()}><Icon name={icons.plus}/>"Add"</button>
    <button class="small" disabled={editor.plan.subjects.is_empty()} on.click={retiming.tour_all()}>
      <Icon name={icons.route}/>"Tour them all"
    </button>
  </header>
  <div class="names">
    for id, subject in editor.plan.subjects key id {
      <button class="small" aria-pressed={tools.selected == id} on.click={tools.select(id)}>
        {subject.name}
      </button>
    }
  </div>
  if tools.selected is some(id) {
    <SubjectForm key={id} id={id}/>
  } else {
    <p class="muted">
      "A subject is a part of the artwork that mustn't be cropped. "
      "While a keyframe holds one, both versions keep all of it in view."
    </p>
  }
}

view SubjectForm(id: Int) {
  fn mark(area: Rect) { editor.change(it => subjects.mark(edit it, id, area)) }

  fn visit() {
    frame = playback.frame
    editor.change(it => subjects.visit(edit it, id, frame))
    tools.pick(:camera)
  }

  subject = editor.plan.subjects.get(id) else return
  area = subject.area

  <div class="fields">
    <label>
      "Name"
      <input
        maxlength="40"
        value={subject.name}
        on.change={
          if not value.is_blank() { editor.change(it => it.set_subject(id, value.trim(), area)) }
        }
      />
    </label>
  </div>
  <div class="fields area">
    <LengthField label="Left" length={area.x} on.enter={mark(Rect { ..area, x: value })}/>
    <LengthField label="Top" length={area.y} on.enter={mark(Rect { ..area, y: value })}/>
    <LengthField label="Width" length={area.width} on.enter={mark(Rect { ..area, width: value })}/>
    <LengthField
      label="Height"
      length={area.height}
      on.enter={mark(Rect { ..area, height: value })}
    />
  </div>
  <div class="row">
    <button on.click={visit()}>
      <Icon name={icons.focus}/>"Hold it at {editor.plan.timeline.rate.time_text(playback.frame)}"
    </button>
    <button class="ghost end" on.click={tools.delete()}>
      <Icon name={icons.trash_2}/>"Delete"
    </button>
  </div>
}
