// What's wrong with the plan that's on show. The four kinds are in the order that they're listed.
import ../rules/camera { Version }
import ../rules/covering
import ../rules/geometry { Rect }
import ../rules/softness { Stretch }
import ../rules/speed
import ../rules/track
import ./editor
import ./frames

pub live too_large =
  Version.all.flat_map(version => track.too_large(editor.plan, version).map(id => (version, id)))

pub live covered = covering.covered(editor.plan, frames.tall)
pub live soft = soft_in(:wide, frames.wide) + soft_in(:tall, frames.tall)
pub live fast_moves = speed.too_fast(frames.speeds, editor.plan.speed_limit)

pub live count = @too_large.size + @covered.size + @soft.size + @fast_moves.size

fn soft_in(version: Version, rects: [Rect]) -> List<(Version, Stretch)> {
  editor.plan.quality.soft_stretches(version, rects).map(it => (version, it))
}
