// When each keyframe is reached and left. Time is counted in whole frames, from 0.
// This file has the type and its queries, and the edits are in its parts.
import json { Json }
import ./rate { Rate }
import ./shot { Shot }

part timeline/shots, timeline/retiming, timeline/pushing, lemmas/timeline

pub const most_seconds = 300
const most_frames = most_seconds * 60

pub type FrameCount = Int where 1 <= it <= most_frames

// The camera is still from the frame `arrives` through the frame `leaves`.
pub data Keyframe is Json { arrives: Int, leaves: Int, shot: Shot }

pub type Timeline {
  pub readonly rate: Rate,
  pub readonly frame_count: FrameCount,
  pub readonly keyframes: List<Keyframe>,
}
  claim are_in_order(@keyframes, @frame_count)

pub Timeline is Json

// What the camera is doing at some frame. Both cases hold a keyframe's index.
pub type Phase = resting(on: Int) | moving(to: Int)

// There's at least one keyframe, they're all within the video, and no two overlap.
fn are_in_order(keyframes: [Keyframe], frame_count: Int) -> Bool {
  claim result
    == (keyframes.size > 0 and every i in 0..keyframes.size {
      0 <= keyframes[i].arrives <= keyframes[i].leaves < frame_count
        and every j in 0..i { keyframes[j].leaves < keyframes[i].arrives }
    })

  var free_from = 0
  for keyframe in keyframes {
    if not (free_from <= keyframe.arrives <= keyframe.leaves < frame_count) { return false }
    free_from = keyframe.leaves + 1
  }

  not keyframes.is_empty()
}

pub fn longest_video(rate: Rate) -> Int { rate.frames(F64(most_seconds)) }

// Only a file that was edited by hand can be.
pub fn Timeline.is_too_long(self) -> Bool { @frame_count > longest_video(@rate) }

// Returns none unless the keyframes are in order and fit the video, which mustn't be too long.
pub fn Timeline.of(rate: Rate, frame_count: Int, take keyframes: List<Keyframe>) -> Timeline? {
  if frame_count > longest_video(rate) or not are_in_order(keyframes, frame_count) { return none }
  Timeline { rate, frame_count: try FrameCount.of(frame_count), keyframes }
}

// The camera also rests before the first keyframe and after the last.
pub fn Timeline.phase_at(self, frame: Int) -> Phase {
  spec last = @keyframes.size - 1
  claim match result {
    :resting(on) => 0 <= on <= last
      and (on == 0 or @keyframes[on].arrives <= frame)
      and (on == last or frame <= @keyframes[on].leaves)
    :moving(to) => 1 <= to <= last and @keyframes[to - 1].leaves < frame < @keyframes[to].arrives
  }

  next = @keyframes.find_where(it => frame <= it.leaves) else return :resting(@keyframes.size - 1)
  if next == 0 or frame >= @keyframes[next].arrives { :resting(next) } else { :moving(next) }
}

// The id of the subject that's kept in view at this frame. A move keeps one if both its ends hold
// it.
pub fn Timeline.kept_at(self, frame: Int) -> Int? {
  spec first = @keyframes[0]
  spec last = @keyframes[@keyframes.size - 1]
  claim if frame < first.arrives { result == first.shot.subject }
  claim if frame > last.leaves { result == last.shot.subject }
  claim every keyframe in @keyframes {
    if keyframe.arrives <= frame <= keyframe.leaves { result == keyframe.shot.subject }
  }

  match @phase_at(frame) {
    :resting(on) => @keyframes[on].shot.subject
    :moving(to) => {
      subject = @keyframes[to].shot.subject
      if @keyframes[to - 1].shot.subject == subject { subject } else { none }
    }
  }
}

// A move has the index of the keyframe that it leaves.
pub fn Timeline.move_count(self) -> Int { @keyframes.size - 1 }

// The frames that it runs from and to, which belong to the holds on either side.
pub fn Timeline.move_ends(self, index: Int) -> (Int, Int) {
  (@keyframes[index].leaves, @keyframes[index + 1].arrives)
}

pub fn Timeline.move_length(self, index: Int) -> Int {
  @keyframes[index + 1].arrives - @keyframes[index].leaves
}

pub fn Timeline.move_lengths(self) -> List<Int> {
  List.filled_by(@move_count(), index => @move_length(index))
}

pub fn Timeline.last_departure(self) -> Int { @keyframes[@keyframes.size - 1].leaves }

pub fn Timeline.is_cut(self, index: Int) -> Bool { @move_length(index) == 1 }

pub fn Timeline.index_at(self, frame: Int) -> Int? {
  @keyframes.find_where(it => it.arrives <= frame <= it.leaves)
}

pub fn Timeline.shot_at(self, frame: Int) -> Shot? { @keyframes[try @index_at(frame)].shot }

fn Timeline.earliest_arrival(self, index: Int) -> Int {
  if index == 0 { 0 } else { @keyframes[index - 1].leaves + 1 }
}

fn Timeline.latest_departure(self, index: Int) -> Int {
  (@keyframes.get(index + 1)?.arrives else @frame_count) - 1
}

// How many frames the video can gain. One that's too long already can still be shortened.
pub fn Timeline.spare_frames(self) -> Int {
  claim if @is_too_long() { result == 0 } else { @frame_count + result == longest_video(@rate) }

  max(longest_video(@rate) - @frame_count, 0)
}
