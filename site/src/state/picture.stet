// A picture of one's own as the stand-in. The plan has only its key, so Undo stays cheap.
import browser
import page
import storage
import widgets/dialog
import widgets/toasts
import ../rules/geometry { Artwork, Side }
import ./editor

const key_prefix = "picture/"

// Three views redraw the picture at every frame, so they get a reduced copy.
const longest_side = 3072.0

data Reduced { file: File, real_size: Artwork? }

// Another tab can't see this one's Undo, and may remove a picture that it needs. So each picture
// that has been shown here is remembered, and is stored again if it's wanted and has gone.
var remembered = Map<Text, File>()
var outside_changes = 0
pub var is_missing = false

live wanted: Text? = if editor.plan.backdrop is :picture(name) { name } else { none }
live other_tabs = storage.watch(key_prefix, on.outside_change: @outside_changes += 1)
pub live shown: File? = if @wanted is some(name) { @remembered.get(name) } else { none }

task show_picture {
  restart on @wanted, @outside_changes

  @is_missing = false
  name = @wanted else return
  match (await Storage.get_file(name), @shown) {
    (:found(file), _) => @remembered[name] = file
    (_, some(file)) => _ = await keep(name, file)
    (_, none) => @is_missing = true
  }
}

// Replaced pictures are kept for Undo, which doesn't outlast a visit.
task remove_unused {
  // A plan that can't be read might use any of them.
  if editor.is_unreadable { return }
  for (name, _) in (await Storage.files(key_prefix) else return) {
    if @wanted != name { _ = await Storage.set_file(name, none) }
  }
}

fn keep(name: Str, file: File) -> Bool {
  is_kept = await Storage.set_file(name, file)
  if not is_kept {
    toasts.show("This browser has no room to keep the picture.", kind: :error)
  }

  is_kept
}

pub action choose(file: File) {
  skip if running

  reduced = await reduce(file) catch _ {
    return toasts.show(
      "That isn't a picture that this browser can read. Try a smaller PNG or JPEG.",
      kind: :error,
    )
  }

  size = await agreed_size(reduced.real_size)
  name = key_prefix + page.uuid()
  if not await keep(name, reduced.file) { return }

  editor.change(it => {
    if size is some(artwork) { it = it.resized(artwork) }
    it.backdrop = :picture(name)
  })
}

// Only the editor knows whether this is the real file or a small copy, and softness depends on it.
fn agreed_size(real_size: Artwork?) -> Artwork? {
  (found, planned) = (try real_size, editor.plan.artwork)
  if found == planned { return none }
  is_agreed = await dialog.confirm(
    "Is this the full-size artwork?",
    detail: "If it's only a small copy, it will be stretched to the size that you've set.",
    accept: "Yes, use {found.bounds().size_text()}",
    decline: "No, keep {planned.bounds().size_text()}",
  )

  if is_agreed { found } else { none }
}

fn reduce(file: File) -> Reduced {
  bitmap = await window.create_image_bitmap(file)
  (width, height) = (bitmap.width, bitmap.height)
  scale = min(1.0, longest_side / F64(max(width, height)))
  canvas = OffscreenCanvas((F64(width) * scale).ceil(), (F64(height) * scale).ceil())
  pen = canvas.get_context("2d") else panic("a new canvas has a 2D context")
  pen.image_smoothing_quality = :high
  pen.draw_image(bitmap, 0, 0, canvas.width, canvas.height)
  bitmap.close()
  blob = await canvas.convert_to_blob(type: "image/webp", quality: 0.9)
  Reduced { file: File([blob], "stand-in", type: blob.type), real_size: size_of(width, height) }
}

fn size_of(width: Int, height: Int) -> Artwork? {
  Artwork { width: try Side.of(width), height: try Side.of(height) }
}
