// The plan that's open, and what's worked out from it.
import storage
import extra/undo
import widgets/toasts
import ../rules/plan { Plan }
import ../rules/sample

// What a gesture that's under way would make of the plan. It's shown, but isn't saved yet.
data Draft { gesture: Int, plan: Plan }

live saved = storage.slot("plan", sample.harbor(), on.outside_change: forget_history())

var history = undo.History<Plan>.new(max_steps: 5000)
var draft: Draft? = none
var gestures_begun = 0

// The gesture that made the saved plan and the latest step of Undo, if one did.
var saved_by: Int? = none

pub live plan = @draft?.plan else @saved.value
pub live has_draft = @plan != @saved.value
pub live is_unreadable = @saved.is_unreadable
pub live can_undo = @history.can_undo()
pub live can_redo = @history.can_redo()

task report_unreadable {
  run while @is_unreadable

  toasts.show("The plan that was saved here can't be read, so this is the sample.", kind: :warning)
}

// Makes a change as one step of Undo. Any gesture is dropped, since it began from the older plan.
pub fn change(make: fn(edit Plan)) {
  cancel()
  var changed = copy @saved.value
  @history.change(edit changed, make)
  if changed != @saved.value { save(changed) }
}

fn save(made: Plan) {
  @saved.set(made)
  @saved_by = none
}

// Returns a number for the gesture, which stops working once anything interrupts it.
pub fn begin() -> Int {
  @gestures_begun += 1
  @draft = Draft { gesture: @gestures_begun, plan: @saved.value }
  @gestures_begun
}

pub fn is_under_way(gesture: Int) -> Bool { @draft?.gesture == gesture }

// Each preview starts again from the saved plan, so dragging back undoes what dragging out did.
pub fn preview(gesture: Int, make: fn(edit Plan)) {
  if not is_under_way(gesture) { return }
  var changed = @saved.value
  make(edit changed)
  @draft = Draft { gesture, plan: changed }
}

// A held key makes a gesture each time it repeats. Each is saved, but they share one step of Undo.
pub fn finish(gesture: Int, is_repeat: Bool = false) {
  if not is_under_way(gesture) { return }
  finished = @plan
  cancel()
  if finished == @saved.value { return }
  if not (is_repeat and @saved_by == gesture - 1) { @history.record(@saved.value) }
  save(finished)
  @saved_by = gesture
}

pub fn cancel() { @draft = none }

pub fn step_back() {
  cancel()
  var restored = copy @saved.value
  if @history.undo(edit restored) { save(restored) }
}

pub fn step_forward() {
  cancel()
  var restored = copy @saved.value
  if @history.redo(edit restored) { save(restored) }
}

// Once another tab has saved, an Undo here would erase its work.
fn forget_history() {
  cancel()
  @history.clear()
  @saved_by = none
}
