// When each keyframe is reached and left. Time is counted in whole frames, from 0.
import json { Json }
import ./rate { Rate }
import ./shot { Shot }

pub const most_seconds = 300
const most_frames = most_seconds * 60

pub type FrameCount = Int where 1 <= it <= most_frames

// The camera is still from the frame `arrives` through the frame `leaves`.
pub data Keyframe is Json { arrives: Int, leaves: Int, shot: Shot }

pub type Timeline {
  pub readonly rate: Rate,
  pub readonly frame_count: FrameCount,
  pub readonly keyframes: List<Keyframe>,
}
  claim are_in_order(@keyframes, @frame_count)

pub Timeline is Json

// What the camera is doing at some frame. Both cases hold a keyframe's index.
pub type Phase = resting(on: Int) | moving(to: Int)

// There's at least one keyframe, they're all within the video, and no two overlap.
fn are_in_order(keyframes: [Keyframe], frame_count: Int) -> Bool {
  claim result
    == (keyframes.size > 0 and every i in 0..keyframes.size {
      0 <= keyframes[i].arrives <= keyframes[i].leaves < frame_count
        and every j in 0..i { keyframes[j].leaves < keyframes[i].arrives }
    })

  var free_from = 0
  for keyframe in keyframes {
    if not (free_from <= keyframe.arrives <= keyframe.leaves < frame_count) { return false }
    free_from = keyframe.leaves + 1
  }

  not keyframes.is_empty()
}

pub fn longest_video(rate: Rate) -> Int { rate.frames(F64(most_seconds)) }

// Only a file that was edited by hand can be.
pub fn Timeline.is_too_long(self) -> Bool { @frame_count > longest_video(@rate) }

// Returns none unless the keyframes are in order and fit the video, which mustn't be too long.
pub fn Timeline.of(rate: Rate, frame_count: Int, take keyframes: List<Keyframe>) -> Timeline? {
  if frame_count > longest_video(rate) or not are_in_order(keyframes, frame_count) { return none }
  Timeline { rate, frame_count: try FrameCount.of(frame_count), keyframes }
}

// The camera also rests before the first keyframe and after the last.
pub fn Timeline.phase_at(self, frame: Int) -> Phase {
  spec last = @keyframes.size - 1
  claim match result {
    :resting(on) => 0 <= on <= last
      and (on == 0 or @keyframes[on].arrives <= frame)
      and (on == last or frame <= @keyframes[on].leaves)
    :moving(to) => 1 <= to <= last and @keyframes[to - 1].leaves < frame < @keyframes[to].arrives
  }

  next = @keyframes.find_where(it => frame <= it.leaves) else return :resting(@keyframes.size - 1)
  if next == 0 or frame >= @keyframes[next].arrives { :resting(next) } else { :moving(next) }
}

// The id of the subject that's kept in view at this frame. A move keeps one if both its ends hold
// it.
pub fn Timeline.kept_at(self, frame: Int) -> Int? {
  spec first = @keyframes[0]
  spec last = @keyframes[@keyframes.size - 1]
  claim if frame < first.arrives { result == first.shot.subject }
  claim if frame > last.leaves { result == last.shot.subject }
  claim every keyframe in @keyframes {
    if keyframe.arrives <= frame <= keyframe.leaves { result == keyframe.shot.subject }
  }

  match @phase_at(frame) {
    :resting(on) => @keyframes[on].shot.subject
    :moving(to) => {
      subject = @keyframes[to].shot.subject
      if @keyframes[to - 1].shot.subject == subject { subject } else { none }
    }
  }
}

// A move has the index of the keyframe that it leaves.
pub fn Timeline.move_count(self) -> Int { @keyframes.size - 1 }

// The frames that it runs from and to, which belong to the holds on either side.
pub fn Timeline.move_ends(self, index: Int) -> (Int, Int) {
  (@keyframes[index].leaves, @keyframes[index + 1].arrives)
}

pub fn Timeline.move_length(self, index: Int) -> Int {
  @keyframes[index + 1].arrives - @keyframes[index].leaves
}

pub fn Timeline.move_lengths(self) -> List<Int> {
  List.filled_by(@move_count(), index => @move_length(index))
}

pub fn Timeline.last_departure(self) -> Int { @keyframes[@keyframes.size - 1].leaves }

pub fn Timeline.is_cut(self, index: Int) -> Bool { @move_length(index) == 1 }

pub fn Timeline.index_at(self, frame: Int) -> Int? {
  @keyframes.find_where(it => it.arrives <= frame <= it.leaves)
}

pub fn Timeline.shot_at(self, frame: Int) -> Shot? { @keyframes[try @index_at(frame)].shot }

// Gives this shot to the keyframe at `frame`, which is added if there's none. One that's added in a
// move takes that move's pace and pull back, in place of the shot's own.
pub fn Timeline.set_shot_at(edit self, frame: Int, shot: Shot) {
  require 0 <= frame < @frame_count
  claim splits_move(old self, self, frame)
  claim keeps_others(old self, self, frame)
  claim if (old self).phase_at(frame) is :resting(_) { @shot_at(frame) == shot }

  next = @keyframes.find_where(it => frame <= it.leaves) else @keyframes.size
  if next < @keyframes.size and @keyframes[next].arrives <= frame {
    @keyframes[next].shot = shot
  } else {
    var added = shot
    if @phase_at(frame) is :moving(to) {
      added.pace = @keyframes[to].shot.pace
      added.pull_back = @keyframes[to].shot.pull_back
    }

    @keyframes.insert(next, Keyframe { arrives: frame, leaves: frame, shot: added })
  }
}

// If `frame` was in a move, it now has a keyframe, and both parts have that move's settings.
pub spec fn splits_move(before: Timeline, after: Timeline, frame: Int) -> Bool {
  :moving(to) = before.phase_at(frame) else return true
  end = before.keyframes[to]
  after.keyframes.get(to) is some(added)
    and added.arrives == frame
    and added.shot.pace == end.shot.pace
    and added.shot.pull_back == end.shot.pull_back
    and after.keyframes.get(to + 1) == end
}

// Every keyframe at another moment stays just as it was.
pub spec fn keeps_others(before: Timeline, after: Timeline, frame: Int) -> Bool {
  every keyframe in before.keyframes {
    keyframe.arrives <= frame <= keyframe.leaves or after.keyframes.has(keyframe)
  }
}

pub fn Timeline.change_shots(edit self, change: fn(Shot) -> Shot) {
  for edit keyframe in @keyframes { keyframe.shot = change(keyframe.shot) }
}

// The only keyframe is kept.
pub fn Timeline.remove(edit self, index: Int) {
  claim every i, keyframe in old @keyframes { i == index or @keyframes.has(keyframe) }

  if @keyframes.size > 1 { _ = @keyframes.remove(index) }
}

// No keyframe has come or gone, and each holds the subject that it held.
pub spec fn has_same_holds(before: Timeline, after: Timeline) -> Bool {
  after.keyframes.size == before.keyframes.size and every i, keyframe in before.keyframes {
    after.keyframes[i].shot.subject == keyframe.shot.subject
  }
}

// Moves a keyframe and its hold as near to `arrives` as its neighbors allow.
pub fn Timeline.slide(edit self, index: Int, arrives: Int) {
  claim has_same_holds(old self, self)
  claim is_retimed(old self, self)

  hold = @keyframes[index].leaves - @keyframes[index].arrives
  start = arrives.clamp(@earliest_arrival(index), @latest_departure(index) - hold)
  @keyframes[index].arrives = start
  @keyframes[index].leaves = start + hold
}

// Ends a keyframe's hold as near to `leaves` as the next one allows.
pub fn Timeline.hold_until(edit self, index: Int, leaves: Int) {
  claim has_same_holds(old self, self)
  claim is_retimed(old self, self)

  end = leaves.clamp(@keyframes[index].arrives, @latest_departure(index))
  @keyframes[index].leaves = end
}

fn Timeline.earliest_arrival(self, index: Int) -> Int {
  if index == 0 { 0 } else { @keyframes[index - 1].leaves + 1 }
}

fn Timeline.latest_departure(self, index: Int) -> Int {
  (@keyframes.get(index + 1)?.arrives else @frame_count) - 1
}

// The same keyframes are in the same order, each with its framing, subject and settings.
spec fn has_same_shots(before: Timeline, after: Timeline) -> Bool {
  after.keyframes.size == before.keyframes.size
    and every i, keyframe in before.keyframes { after.keyframes[i].shot == keyframe.shot }
}

pub spec fn is_retimed(before: Timeline, after: Timeline) -> Bool {
  after.rate == before.rate and has_same_shots(before, after)
}

// Every keyframe after this one has shifted, as has the video's end, and none before it has.
pub spec fn is_pushed(before: Timeline, after: Timeline, index: Int, shift: Int) -> Bool {
  after.frame_count == before.frame_count + shift
    and (every i in 0..index { after.keyframes[i] == before.keyframes[i] })
    and every i in index + 1..before.keyframes.size {
      after.keyframes[i].arrives == before.keyframes[i].arrives + shift
        and after.keyframes[i].leaves == before.keyframes[i].leaves + shift
    }
}

// Like `slide`, but every later keyframe and the video's end shift by as much.
pub fn Timeline.push_arrival(edit self, index: Int, arrives: Int) {
  require 0 <= index < @keyframes.size
  spec before = old @keyframes[index]
  spec earliest = if index == 0 { 0 } else { old @keyframes[index - 1].leaves + 1 }
  spec moved = min(max(arrives, earliest) - before.arrives, (old self).spare_frames())
  claim is_retimed(old self, self) and is_pushed(old self, self, index, moved)
  claim @keyframes[index].arrives == before.arrives + moved
  claim @keyframes[index].leaves == before.leaves + moved

  now = @keyframes[index].arrives
  shift = arrives.clamp(@earliest_arrival(index), now + @spare_frames()) - now
  @keyframes = shifted_from(@keyframes, index, shift)
  @frame_count += shift
}

// Like `hold_until`, but every later keyframe and the video's end shift by as much.
pub fn Timeline.push_departure(edit self, index: Int, leaves: Int) {
  require 0 <= index < @keyframes.size
  spec before = old @keyframes[index]
  spec moved = min(max(leaves, before.arrives) - before.leaves, (old self).spare_frames())
  claim is_retimed(old self, self) and is_pushed(old self, self, index, moved)
  claim @keyframes[index].arrives == before.arrives
  claim @keyframes[index].leaves == before.leaves + moved

  now = @keyframes[index].leaves
  shift = leaves.clamp(@keyframes[index].arrives, now + @spare_frames()) - now
  @keyframes = shifted_from(@keyframes, index + 1, shift)
  @keyframes[index].leaves += shift
  @frame_count += shift
}

// How many frames the video can gain. One that's too long already can still be shortened.
pub fn Timeline.spare_frames(self) -> Int {
  claim if @is_too_long() { result == 0 } else { @frame_count + result == longest_video(@rate) }

  max(longest_video(@rate) - @frame_count, 0)
}

fn shifted_from(keyframes: [Keyframe], first: Int, shift: Int) -> List<Keyframe> {
  List.filled_by(keyframes.size, i => {
    keyframe = keyframes[i]
    if i < first { return keyframe }
    Keyframe { ..keyframe, arrives: keyframe.arrives + shift, leaves: keyframe.leaves + shift }
  })
}

// The first keyframe has the same moment, and every hold has the same length.
pub spec fn has_same_stops(before: Timeline, after: Timeline) -> Bool {
  is_retimed(before, after)
    and after.keyframes[0].arrives == before.keyframes[0].arrives
    and every i, keyframe in before.keyframes {
      after.keyframes[i].leaves - after.keyframes[i].arrives == keyframe.leaves - keyframe.arrives
    }
}

// Gives the moves these lengths, in a video that has to have room for them.
pub fn Timeline.with_move_lengths(self, lengths: [Int], frame_count: FrameCount) -> Timeline {
  require lengths.size == @move_count() and lengths.all(it => it >= 1)
  require @last_departure() - @move_lengths().sum() + lengths.sum() < frame_count
  claim has_same_stops(self, result) and result.frame_count == frame_count
  claim every i, length in lengths { result.move_length(i) == length }
  claim result.last_departure() == @last_departure() - @move_lengths().sum() + lengths.sum()

  var keyframes: List<Keyframe> = [@keyframes[0]]
  for index, length in lengths {
    // The keyframes up to this move are placed, and the first is as it was.
    invariant keyframes.size == index + 1 and keyframes[0] == @keyframes[0]

    invariant every i in 0..=index {
      0 <= keyframes[i].arrives <= keyframes[i].leaves <= keyframes[index].leaves
        and every j in 0..i { keyframes[j].leaves < keyframes[i].arrives }
    }

    invariant keyframes[index].leaves
      == @keyframes[index].leaves - @move_lengths()[..index].sum() + lengths[..index].sum()

    next = @keyframes[index + 1]
    arrives = keyframes[index].leaves + length
    keyframes.push(Keyframe { ..next, arrives, leaves: arrives + (next.leaves - next.arrives) })
  }

  Timeline { rate: @rate, frame_count, keyframes }
}

// Keyframes keep their moments, and the last hold may be cut. Returns none if one would be lost.
pub fn Timeline.with_length(self, frame_count: Int) -> Timeline? {
  claim if result is some(changed) { has_same_holds(self, changed) }
  claim if result is some(changed) { is_retimed(self, changed) }

  cut = @keyframes.map(it => Keyframe { ..it, leaves: min(it.leaves, frame_count - 1) })
  Timeline.of(@rate, frame_count, cut)
}

// Each moment goes to the nearest new frame. Returns none if two keyframes would share one, or if
// the video is too long.
pub fn Timeline.with_rate(self, rate: Rate) -> Timeline? {
  claim if result is some(changed) { has_same_holds(self, changed) }
  claim if result is some(changed) { has_same_shots(self, changed) }

  count = max(rate.frames(@rate.seconds(@frame_count)), 1)
  moved = @keyframes.map(it => Keyframe {
    ..it,
    arrives: min(rate.frames(@rate.seconds(it.arrives)), count - 1),
    leaves: min(rate.frames(@rate.seconds(it.leaves)), count - 1),
  })

  Timeline.of(rate, count, moved)
}
