// How far the artwork is enlarged through the video. The scale is logarithmic, so an even zoom is
// a straight line, and whatever rises above the dashed line looks soft.
import ../rules/camera { Version }
import ../rules/geometry { Rect, in_pixels }
import ../state/editor
import ../state/frames
import ../state/warnings

const most_samples = 400

// `level` is the logarithm of the enlargement.
data Sample { frame: Int, level: F64 }

live wide = samples(:wide, frames.wide)
live tall = samples(:tall, frames.tall)
live limit = (F64(editor.plan.quality.tolerance) / 100.0).ln()
live levels = (@wide + @tall).map(it => it.level)
live lowest = min(@levels.min() else @limit, @limit - 0.5)
live highest = max(@levels.max() else @limit, @limit + (@limit - @lowest) / 3.0)

fn samples(version: Version, rects: [Rect]) -> List<Sample> {
  step = rects.size.ceil_div(most_samples)
  output = F64(editor.plan.quality.resolution.width(version))
  List.filled_by(rects.size.ceil_div(step), i => Sample {
    frame: i * step,
    level: (output / in_pixels(rects[i * step].width)).ln(),
  })
}

// From 0 at the graph's top to 100 at its bottom.
fn y_of(level: F64) -> F64 {
  (5.0 + 90.0 * (@highest - level) / (@highest - @lowest)).round_to(2)
}

fn points(curve: [Sample]) -> Text { curve.map(it => "{it.frame},{y_of(it.level)}").join(" ") }

pub view ZoomGraph() {
  live width = editor.plan.timeline.frame_count

  <div class="graph">
    <svg
      viewBox="0 0 {@width} 100"
      preserveAspectRatio="none"
      role="img"
      aria-label="Zoom over time"
    >
      for (version, stretch) in warnings.soft key (version, stretch.first) {
        <rect x={stretch.first} width={stretch.last - stretch.first + 1} height="100"/>
      }
      <line x2={@width} y1={y_of(@limit)} y2={y_of(@limit)}/>
      <polyline class="is-tall" points={points(@tall)}/>
      <polyline class="is-wide" points={points(@wide)}/>
    </svg>
    <p>
      <b class="is-wide">"Wide"</b>" and "<b class="is-tall">"tall"</b>
      " zoom, soft above {editor.plan.quality.tolerance}%"
    </p>
  </div>
}
