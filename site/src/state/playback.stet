// The playhead.
import ./editor

var position = 0
pub var is_playing = false

pub live last_frame = editor.plan.timeline.frame_count - 1

// An edit can shorten the video under the playhead.
pub live frame = min(@position, @last_frame)

live arrivals = editor.plan.timeline.keyframes.map(it => it.arrives)
pub live previous_keyframe: Int? = @arrivals.last_where(it => it < @frame)
pub live next_keyframe: Int? = @arrivals.first_where(it => it > @frame)

pub fn pause() { @is_playing = false }

pub fn seek(to: Int) {
  pause()
  @position = to.clamp(0, @last_frame)
}

pub fn toggle() {
  if not @is_playing and @frame == @last_frame { @position = 0 }
  @is_playing = not @is_playing
}

task play {
  run while @is_playing

  var frames_due = 0.0
  var before = await Window.next_frame()
  while @frame < @last_frame {
    now = await Window.next_frame()

    // A hidden tab gets no frames, and shouldn't leap ahead when it's shown again.
    frames_due += min(now - before, 250.0) / 1000.0 * editor.plan.timeline.rate.per_second
    before = now
    @position = min(@frame + frames_due.to_int_clamped(), @last_frame)
    frames_due -= frames_due.trunc()
  }

  @is_playing = false
}
