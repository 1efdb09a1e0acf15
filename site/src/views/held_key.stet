// A slider's events don't say what moved it, so this notes whether it was a held key's repeat.
import browser

pub var is_repeating = false

// The latest key or press inside `controls` decides.
pub fn watch(controls: HTMLElement) {
  @is_repeating = false
  controls.on_keydown(event => @is_repeating = event.repeat)
  controls.on_keyup(_ => @is_repeating = false)
  controls.on_pointerdown(_ => @is_repeating = false)
}
