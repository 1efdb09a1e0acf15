// These report a number once it's been entered, and then show what the plan made of it.
import ../rules/geometry { per_pixel, whole_pixels }
import ../rules/rate { Rate }

type Pixels = Int where -1_000_000 <= it <= 1_000_000, "Enter up to 1,000,000 whole pixels."

pub view LengthField(label: Str, length: Int, on.enter: Int) {
  live pixels: Pixels = whole_pixels(length)

  <label>
    {label}<input inputmode="numeric" value={@pixels} on.change={on.enter(value * per_pixel)}/>
  </label>
}

pub view TimeField(label: Str, frames: Int, rate: Rate, on.enter: Int) {
  <label>
    {label}
    <input
      inputmode="decimal"
      value={rate.seconds(frames).round_to(2)}
      on.change={on.enter(rate.frames(value))}
    />
  </label>
}
