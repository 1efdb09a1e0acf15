// The edits that set what a keyframe shows, or add or remove one.
part of timeline

// Gives this shot to the keyframe at `frame`, which is added if there's none. One that's added in a
// move takes that move's pace and pull back, in place of the shot's own.
pub fn Timeline.set_shot_at(edit self, frame: Int, shot: Shot) {
  require 0 <= frame < @frame_count
  claim splits_move(old self, self, frame)
  claim keeps_others(old self, self, frame)
  claim if (old self).phase_at(frame) is :resting(_) { @shot_at(frame) == shot }

  next = @keyframes.find_where(it => frame <= it.leaves) else @keyframes.size
  if next < @keyframes.size and @keyframes[next].arrives <= frame {
    @keyframes[next].shot = shot
  } else {
    var added = shot
    if @phase_at(frame) is :moving(to) {
      added.pace = @keyframes[to].shot.pace
      added.pull_back = @keyframes[to].shot.pull_back
    }

    @keyframes.insert(next, Keyframe { arrives: frame, leaves: frame, shot: added })
  }
}

pub fn Timeline.change_shots(edit self, change: fn(Shot) -> Shot) {
  for edit keyframe in @keyframes { keyframe.shot = change(keyframe.shot) }
}

// The only keyframe is kept.
pub fn Timeline.remove(edit self, index: Int) {
  claim every i, keyframe in old @keyframes { i == index or @keyframes.has(keyframe) }

  if @keyframes.size > 1 { _ = @keyframes.remove(index) }
}
