// The edits that retime a keyframe and take all that's later along.
part of timeline

// Like `slide`, but every later keyframe and the video's end shift by as much.
pub fn Timeline.push_arrival(edit self, index: Int, arrives: Int) {
  require 0 <= index < @keyframes.size
  spec before = old @keyframes[index]
  spec earliest = if index == 0 { 0 } else { old @keyframes[index - 1].leaves + 1 }
  spec moved = min(max(arrives, earliest) - before.arrives, (old self).spare_frames())
  claim is_retimed(old self, self) and is_pushed(old self, self, index, moved)
  claim @keyframes[index].arrives == before.arrives + moved
  claim @keyframes[index].leaves == before.leaves + moved

  now = @keyframes[index].arrives
  shift = arrives.clamp(@earliest_arrival(index), now + @spare_frames()) - now
  @keyframes = shifted_from(@keyframes, index, shift)
  @frame_count += shift
}

// Like `hold_until`, but every later keyframe and the video's end shift by as much.
pub fn Timeline.push_departure(edit self, index: Int, leaves: Int) {
  require 0 <= index < @keyframes.size
  spec before = old @keyframes[index]
  spec moved = min(max(leaves, before.arrives) - before.leaves, (old self).spare_frames())
  claim is_retimed(old self, self) and is_pushed(old self, self, index, moved)
  claim @keyframes[index].arrives == before.arrives
  claim @keyframes[index].leaves == before.leaves + moved

  now = @keyframes[index].leaves
  shift = leaves.clamp(@keyframes[index].arrives, now + @spare_frames()) - now
  @keyframes = shifted_from(@keyframes, index + 1, shift)
  @keyframes[index].leaves += shift
  @frame_count += shift
}

fn shifted_from(keyframes: [Keyframe], first: Int, shift: Int) -> List<Keyframe> {
  List.filled_by(keyframes.size, i => {
    keyframe = keyframes[i]
    if i < first { return keyframe }
    Keyframe { ..keyframe, arrives: keyframe.arrives + shift, leaves: keyframe.leaves + shift }
  })
}
