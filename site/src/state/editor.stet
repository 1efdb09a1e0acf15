// The plan that's open, what makes a step of Undo, and when it's saved.
//
// Every edit ends in `take_step`, which saves it at once. A step is one of these:
// - A `change`, such as an entry in a field.
// - A gesture, such as a drag, from `begin` to `finish`. Until then it's a draft, which is shown
//   but isn't saved. Any other edit drops the draft, since that began from the older plan.
// - One hold of a key on a slider. Each repeat is a gesture that joins the step of the one before.
import storage
import extra/undo
import widgets/toasts
import ../rules/plan { Plan }
import ../rules/sample

// `can_join` says that the latest step was made by the gesture just before this one.
data Draft { gesture: Int, plan: Plan, can_join: Bool }

live saved = storage.slot("plan", sample.harbor(), on.outside_change: forget_history())

var history = undo.History<Plan>.new(max_steps: 5000)
var draft: Draft? = none
var gestures_begun = 0

// A gesture leaves its step open for a repeat to join, until anything else is begun or saved.
var is_step_open = false

pub live plan = @draft?.plan else @saved.value

// This is false during a gesture that hasn't changed anything.
pub live has_unsaved_change = @plan != @saved.value

pub live is_unreadable = @saved.is_unreadable
pub live can_undo = @history.can_undo()
pub live can_redo = @history.can_redo()

task report_unreadable {
  run while @is_unreadable

  toasts.show("The plan that was saved here can't be read, so this is the sample.", kind: :warning)
}

// An edit that leaves the plan as it was makes no step, and returns false.
fn take_step(made: Plan, joins_latest: Bool = false) -> Bool {
  if made == @saved.value { return false }
  if not joins_latest { @history.record(@saved.value) }
  save(made)
  true
}

fn save(made: Plan) {
  @saved.set(made)
  @is_step_open = false
}

fn edited(make: fn(edit Plan)) -> Plan {
  var changed = copy @saved.value
  make(edit changed)
  changed
}

pub fn change(make: fn(edit Plan)) {
  cancel()
  _ = take_step(edited(make))
}

// Returns a number for the gesture, which stops working once anything interrupts it.
pub fn begin() -> Int {
  @gestures_begun += 1
  @draft = Draft { gesture: @gestures_begun, plan: @saved.value, can_join: @is_step_open }
  @is_step_open = false
  @gestures_begun
}

pub fn is_under_way(gesture: Int) -> Bool { @draft?.gesture == gesture }

// Each preview starts again from the saved plan, so dragging back undoes what dragging out did.
pub fn preview(gesture: Int, make: fn(edit Plan)) {
  if not is_under_way(gesture) { return }
  changed = edited(make)
  if edit @draft is some(draft) { draft.plan = changed }
}

pub fn finish(gesture: Int, is_key_repeat: Bool = false) {
  if not is_under_way(gesture) { return }
  finished = @draft.take() else panic("a gesture is under way")
  @is_step_open = take_step(finished.plan, joins_latest: is_key_repeat and finished.can_join)
}

pub fn cancel() { @draft = none }

pub fn step_back() {
  cancel()
  var restored = copy @saved.value
  if @history.undo(edit restored) { save(restored) }
}

pub fn step_forward() {
  cancel()
  var restored = copy @saved.value
  if @history.redo(edit restored) { save(restored) }
}

// Once another tab has saved, an Undo here would erase its work.
fn forget_history() {
  cancel()
  @history.clear()
  @is_step_open = false
}
