// The edits that rework the whole timeline. All but Even out can be refused, which gives a notice
// and changes nothing.
import widgets/toasts
import ../rules/pacing
import ../rules/rate { Rate }
import ../rules/subjects
import ../rules/timeline { longest_video, most_seconds }
import ./editor
import ./playback
import ./tools

live line = editor.plan.timeline

fn refuse(reason: Str) { toasts.show(reason, kind: :warning) }

// A file that's edited by hand can be over five minutes. That alone stops an edit which can't
// shorten the video, so its usual reason would mislead. A new length and Fit can shorten it, and
// always give their own reasons.
fn refuse_or_blame_length(usual_reason: Str) {
  too_long = "This video is longer than {most_seconds} seconds. Shorten it first."
  refuse(if @line.is_too_long() { too_long } else { usual_reason })
}

pub fn set_length(frame_count: Int) {
  if not (1 <= frame_count <= longest_video(@line.rate)) {
    return refuse("A video can last from one frame to {most_seconds} seconds.")
  }

  changed = @line.with_length(frame_count)
    else return refuse("That would cut off a keyframe. Move or delete it first.")

  editor.change(it => it.timeline = changed)
}

pub fn set_rate(chosen: Rate) {
  changed = @line.with_rate(chosen)
    else return refuse_or_blame_length("Two keyframes would share a frame. Move them apart first.")

  moment = @line.rate.seconds(playback.frame)
  editor.change(it => it.timeline = changed)
  playback.seek(chosen.frames(moment))
}

pub fn fit(seconds: F64) {
  fitted = pacing.fit(@line, @line.rate.frames(seconds)) catch misfit {
    reason: Text = match misfit {
      :only_cuts => "Fit needs a move that isn't a cut, and this plan has none."
      :too_long => "A video can last up to {most_seconds} seconds."
      :too_short(shortest) => "That's too short for the holds and moves. The shortest is {@line.rate.time_text(shortest)}."
    }

    return refuse(reason)
  }

  editor.change(it => it.timeline = fitted)
}

pub fn even_out() { editor.change(it => it.timeline = pacing.even_out(it)) }

pub fn slow_down(index: Int) {
  var slowed = copy editor.plan
  if pacing.slow_down(edit slowed, index) {
    editor.change(it => it = copy slowed)
  } else {
    refuse_or_blame_length(
      "Slowing this move enough would take the video past {most_seconds} seconds."
    )
  }
}

pub fn tour_all() {
  toured = subjects.tour(editor.plan)
    else return refuse_or_blame_length("There are too many subjects for one video.")

  editor.change(it => it.timeline = toured)
  toasts.show("The tour has replaced the keyframes. Undo brings them back.")
  tools.pick(:camera)
  playback.seek(0)
}
