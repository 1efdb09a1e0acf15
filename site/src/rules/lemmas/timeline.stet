// What the claims say that an edit of a timeline keeps, and what it changes.
part of timeline

// If `frame` was in a move, it now has a keyframe, and both parts have that move's settings.
pub spec fn splits_move(before: Timeline, after: Timeline, frame: Int) -> Bool {
  :moving(to) = before.phase_at(frame) else return true
  end = before.keyframes[to]
  after.keyframes.get(to) is some(added)
    and added.arrives == frame
    and added.shot.pace == end.shot.pace
    and added.shot.pull_back == end.shot.pull_back
    and after.keyframes.get(to + 1) == end
}

// Every keyframe at another moment stays just as it was.
pub spec fn keeps_others(before: Timeline, after: Timeline, frame: Int) -> Bool {
  every keyframe in before.keyframes {
    keyframe.arrives <= frame <= keyframe.leaves or after.keyframes.has(keyframe)
  }
}

// No keyframe has come or gone, and each holds the subject that it held.
pub spec fn has_same_holds(before: Timeline, after: Timeline) -> Bool {
  after.keyframes.size == before.keyframes.size and every i, keyframe in before.keyframes {
    after.keyframes[i].shot.subject == keyframe.shot.subject
  }
}

// The same keyframes are in the same order, each with its framing, subject and settings.
spec fn has_same_shots(before: Timeline, after: Timeline) -> Bool {
  after.keyframes.size == before.keyframes.size
    and every i, keyframe in before.keyframes { after.keyframes[i].shot == keyframe.shot }
}

pub spec fn is_retimed(before: Timeline, after: Timeline) -> Bool {
  after.rate == before.rate and has_same_shots(before, after)
}

// Every keyframe after this one has shifted, as has the video's end, and none before it has.
pub spec fn is_pushed(before: Timeline, after: Timeline, index: Int, shift: Int) -> Bool {
  after.frame_count == before.frame_count + shift
    and (every i in 0..index { after.keyframes[i] == before.keyframes[i] })
    and every i in index + 1..before.keyframes.size {
      after.keyframes[i].arrives == before.keyframes[i].arrives + shift
        and after.keyframes[i].leaves == before.keyframes[i].leaves + shift
    }
}

// The first keyframe has the same moment, and every hold has the same length.
pub spec fn has_same_stops(before: Timeline, after: Timeline) -> Bool {
  is_retimed(before, after)
    and after.keyframes[0].arrives == before.keyframes[0].arrives
    and every i, keyframe in before.keyframes {
      after.keyframes[i].leaves - after.keyframes[i].arrives == keyframe.leaves - keyframe.arrives
    }
}
