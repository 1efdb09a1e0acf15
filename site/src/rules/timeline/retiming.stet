// The edits that set a keyframe's moment or hold, the moves' lengths, or the video's length or
// rate.
part of timeline

// Moves a keyframe and its hold as near to `arrives` as its neighbors allow.
pub fn Timeline.slide(edit self, index: Int, arrives: Int) {
  claim is_retimed(old self, self)

  hold = @keyframes[index].leaves - @keyframes[index].arrives
  start = arrives.clamp(@earliest_arrival(index), @latest_departure(index) - hold)
  @keyframes[index].arrives = start
  @keyframes[index].leaves = start + hold
}

// Ends a keyframe's hold as near to `leaves` as the next one allows.
pub fn Timeline.hold_until(edit self, index: Int, leaves: Int) {
  claim is_retimed(old self, self)

  end = leaves.clamp(@keyframes[index].arrives, @latest_departure(index))
  @keyframes[index].leaves = end
}

// Gives the moves these lengths, in a video that has to have room for them.
pub fn Timeline.with_move_lengths(self, lengths: [Int], frame_count: FrameCount) -> Timeline {
  require lengths.size == @move_count() and lengths.all(it => it >= 1)
  require @last_departure() - @move_lengths().sum() + lengths.sum() < frame_count
  claim has_same_stops(self, result) and result.frame_count == frame_count
  claim every i, length in lengths { result.move_length(i) == length }
  claim result.last_departure() == @last_departure() - @move_lengths().sum() + lengths.sum()

  var keyframes: List<Keyframe> = [@keyframes[0]]
  for index, length in lengths {
    // The keyframes up to this move are placed, and the first is as it was.
    invariant keyframes.size == index + 1 and keyframes[0] == @keyframes[0]

    invariant every i in 0..=index {
      0 <= keyframes[i].arrives <= keyframes[i].leaves <= keyframes[index].leaves
        and every j in 0..i { keyframes[j].leaves < keyframes[i].arrives }
    }

    invariant keyframes[index].leaves
      == @keyframes[index].leaves - @move_lengths()[..index].sum() + lengths[..index].sum()

    next = @keyframes[index + 1]
    arrives = keyframes[index].leaves + length
    keyframes.push(Keyframe { ..next, arrives, leaves: arrives + (next.leaves - next.arrives) })
  }

  Timeline { rate: @rate, frame_count, keyframes }
}

// Keyframes keep their moments, and the last hold may be cut. Returns none if one would be lost.
pub fn Timeline.with_length(self, frame_count: Int) -> Timeline? {
  claim if result is some(changed) { is_retimed(self, changed) }

  cut = @keyframes.map(it => Keyframe { ..it, leaves: min(it.leaves, frame_count - 1) })
  Timeline.of(@rate, frame_count, cut)
}

// Each moment goes to the nearest new frame. Returns none if two keyframes would share one, or if
// the video is too long.
pub fn Timeline.with_rate(self, rate: Rate) -> Timeline? {
  claim if result is some(changed) { has_same_shots(self, changed) }

  count = max(rate.frames(@rate.seconds(@frame_count)), 1)
  moved = @keyframes.map(it => Keyframe {
    ..it,
    arrives: min(rate.frames(@rate.seconds(it.arrives)), count - 1),
    leaves: min(rate.frames(@rate.seconds(it.leaves)), count - 1),
  })

  Timeline.of(rate, count, moved)
}
