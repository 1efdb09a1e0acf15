part of track

// A journey gives each frame of its move, including the two that belong to the holds.
proof fn journey_gives_frame(plan: Plan, version: Version, index: Int, step: Int) {
  require 0 <= index < plan.timeline.move_count() and 0 <= step <= plan.timeline.move_length(index)
  require not plan.timeline.is_cut(index) and frames(plan, version) returns _
  claim journey(plan, version, index) returns _
  claim journey(plan, version, index).frame(step, plan.timeline.move_length(index)) returns _
  claim journey(plan, version, index).frame(step, plan.timeline.move_length(index))
    == frames(plan, version)[plan.timeline.keyframes[index].leaves + step]

  first = plan.timeline.keyframes[index].leaves
  prove plan.timeline.phase_at(first + 1) == :moving(index + 1)
  prove follows_journey(plan, version, first + 1, frames(plan, version)[first + 1])
  at = first + step
  if step == 0 {
    prove frames(plan, version)[at] == plan.frame_of(plan.timeline.keyframes[index].shot, version)
  } else if step == plan.timeline.move_length(index) {
    prove frames(plan, version)[at]
      == plan.frame_of(plan.timeline.keyframes[index + 1].shot, version)
  } else {
    prove plan.timeline.phase_at(at) == :moving(index + 1)
    prove follows_journey(plan, version, at, frames(plan, version)[at])
  }
}

// It goes on doing so, however the plan is retimed.
pub proof fn journey_outlasts_retiming(
  before: Plan,
  after: Plan,
  version: Version,
  index: Int,
  step: Int,
) {
  require before.artwork == after.artwork and identical(before.subjects, after.subjects)
  require is_retimed(before.timeline, after.timeline) and 0 <= index < after.timeline.move_count()
  require 0 <= step <= after.timeline.move_length(index) and not after.timeline.is_cut(index)
  require journey(before, version, index) returns _ and frames(after, version) returns _
  claim journey(before, version, index).frame(step, after.timeline.move_length(index)) returns _
  claim journey(before, version, index).frame(step, after.timeline.move_length(index))
    == frames(after, version)[after.timeline.keyframes[index].leaves + step]

  journey_gives_frame(after, version, index, step)
  prove before.timeline.keyframes[index].shot == after.timeline.keyframes[index].shot
  prove before.timeline.keyframes[index + 1].shot == after.timeline.keyframes[index + 1].shot
  prove identical(journey(before, version, index), journey(after, version, index))
}
