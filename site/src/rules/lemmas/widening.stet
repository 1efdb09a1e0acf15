part of widening

spec fn is_dealt_with(
  plan: Plan,
  version: Version,
  stretch: Stretch,
  before: Keyframe,
  after: Keyframe,
) -> Bool {
  if before.arrives <= stretch.last and stretch.first <= before.leaves {
    after == Keyframe { ..before, shot: after.shot }
      and is_widened(plan, version, before.shot, after.shot)
  } else {
    after == before
  }
}

// It's sharp wherever Widen is offered, and has the same subject and move. Nor does mending one
// version make the keyframe tighter, and so softer, in either.
spec fn is_widened(plan: Plan, version: Version, before: Shot, after: Shot) -> Bool {
  (plan.is_sharp(after, version) or not can_be_sharp(plan, version))
    and after == Shot { ..before, framing: after.framing, tall_height: after.tall_height }
    and (plan.is_sharp(before, version) or is_no_tighter(plan, before, after))
}

spec fn is_no_tighter(plan: Plan, before: Shot, after: Shot) -> Bool {
  plan.frame_of(after, :wide).width >= plan.frame_of(before, :wide).width
    and plan.frame_of(after, :tall).width >= plan.frame_of(before, :tall).width
}

proof fn more_room_is_no_tighter(plan: Plan, before: Shot, after: Shot) {
  spec (low, high) = (plan.frame_of(before, :wide).height, plan.frame_of(after, :wide).height)

  require before.subject == after.subject
    and before.tall_height <= after.tall_height
    and low <= high

  claim plan.frame_of(before, :tall).width <= plan.frame_of(after, :tall).width

  tall_width_grows(
    plan.camera(:tall),
    low * before.tall_height,
    high * after.tall_height,
    plan.held_area(after),
  )
}

proof fn tall_frame_fills(plan: Plan, shot: Shot, room: Int) {
  spec given = plan.frame_of(shot, :wide).height * shot.tall_height

  require room <= given

  claim plan.frame_of(shot, :tall).width >= tall_width(plan.camera(:tall), room, none)

  tall_width_grows(plan.camera(:tall), room, given, plan.held_area(shot))
}
