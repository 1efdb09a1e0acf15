// Whether retiming a keyframe takes the later ones along. That isn't part of the plan, or saved.
import ../rules/timeline { Timeline }

pub var is_on = false

pub fn set(is_on: Bool) { @is_on = is_on }

pub fn slide(edit line: Timeline, index: Int, arrives: Int) {
  if @is_on { line.push_arrival(index, arrives) } else { line.slide(index, arrives) }
}

pub fn hold_until(edit line: Timeline, index: Int, leaves: Int) {
  if @is_on { line.push_departure(index, leaves) } else { line.hold_until(index, leaves) }
}
