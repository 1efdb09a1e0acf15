import icons { Icon }
import extra/data_table
import widgets/dialog
import widgets/tabs
import widgets/toasts
import ../rules/camera { Version }
import ../rules/exports
import ../state/editor
import ../state/warnings

fn download(name: Str, content_type: Str, text: Str) {
  Files.download(Files.from_bytes(name, content_type, text))
}

fn copy_keyframes(version: Version) {
  if await Clipboard.write(exports.for_after_effects(editor.plan, version)) {
    toasts.show("Copied. Paste onto the artwork's layer, centered in its composition, at frame 0.")
  } else {
    toasts.show("This browser wouldn't copy the keyframes.", kind: :error)
  }
}

pub view ExportDialog(on.close) {
  var version = Version.wide
  live size = editor.plan.quality.resolution
  live line = editor.plan.timeline

  <dialog.Dialog class="export" aria-label="Framing values" on.close={on.close()}>
    <div class="stack">
      <header class="panel-heading">
        <h2>"Framing values"</h2>
        if warnings.count > 0 {
          <span class="badge danger">"{warnings.count.with_noun("warning", "warnings")} left"</span>
        }
        <button class="ghost icon" aria-label="Close" on.click={on.close()}>
          <Icon name={icons.x}/>
        </button>
      </header>
      <p class="muted">
        "{@line.frame_count.with_noun("frame", "frames")} at {@line.rate.label} fps, with one rectangle each, in pixels from the artwork's top left corner."
      </p>
      <tabs.Tabs
        id="versions"
        aria-label="Versions"
        items={Version.all}
        selected={@version}
        on.select={@version = value}
      >
        view label(choice) {
          "{choice.label}, {@size.width(choice)} × {@size.height(choice)}"
        }
      </tabs.Tabs>
      <tabs.Panel id="versions" class="values"><Values version={@version}/></tabs.Panel>
      <Downloads version={@version}/>
    </div>
  </dialog.Dialog>
}

view Values(version: Version) {
  live rows = exports.rows(editor.plan, version)
  live columns = [
    ("frame", "Frame"), ("seconds", "Seconds"), ("x", "Left"), ("y", "Top"), ("width", "Width"),
    ("height", "Height"), ("scale_percent", "Scale %"),
  ].map(((field, label)) => data_table.column(field, label, searchable: false))
  live table = data_table.table(@rows, row => "{row.frame}", @columns, is_paged: false)

  <data_table.Table
    table={@table}
    label="{version.label} frames"
    cards={false}
    style.max-height="45vh"
  >
    view cell(row, field) {
      match field {
        "seconds" => "{row.seconds.to_fixed(3)}"
        "scale_percent" => "{row.scale_percent.to_fixed(2)}"
        else => "{@table.cell_text(row, field)}"
      }
    }
  </data_table.Table>
}

view Downloads(version: Version) {
  <div class="row">
    <button
      class="primary"
      on.click={download("{version.name}.csv", "text/csv", exports.as_csv(editor.plan, version))}
    >
      <Icon name={icons.download}/>"{version.label} as CSV"
    </button>
    <button on.click={await copy_keyframes(version)}>
      <Icon name={icons.clipboard}/>"Copy {version.name} for After Effects"
    </button>
    <button
      class="end"
      on.click={download("framing.json", "application/json", exports.as_json(editor.plan))}
    >
      <Icon name={icons.download}/>"Both as JSON"
    </button>
  </div>
}
