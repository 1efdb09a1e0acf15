import icons { Icon }
import widgets/menus
import ../rules/rate { Rate }
import ../rules/softness { Resolution }
import ../state/editor
import ../state/retiming
import ./number_fields { TimeField }

live line = editor.plan.timeline
live quality = editor.plan.quality

pub view VideoSettings() {
  <menus.Popover id="video-settings" class="ghost small" popup_label="Video settings">
    view label() {
      <Icon name={icons.settings_2}/>
      "{@line.rate.time_text(@line.frame_count)} · {@line.rate.label} fps · {@quality.resolution.label}"
    }
    <div class="stack">
      <div class="fields">
        <TimeField
          label="Length (s)"
          frames={@line.frame_count}
          rate={@line.rate}
          on.enter={retiming.set_length(value)}
        />
        <label>
          "Frames a second"
          <select value={@line.rate} on.change={retiming.set_rate(value)}>
            for choice in Rate.all { <option value={choice.name}>{choice.label}</option> }
          </select>
        </label>
      </div>
      <div class="fields">
        <label>
          "Resolution"
          <select
            value={@quality.resolution}
            on.change={editor.change(it => it.quality.resolution = value)}
          >
            for choice in Resolution.all { <option value={choice.name}>{choice.label}</option> }
          </select>
        </label>
        <label>
          "Soft above (%)"
          <input
            inputmode="numeric"
            value={@quality.tolerance}
            on.change={editor.change(it => it.quality.tolerance = value)}
          />
        </label>
      </div>
      <small class="muted">"At 100%, one pixel of the artwork fills one pixel of the video."</small>
      <div class="fields">
        <label>
          "Fast above (%)"
          <input
            inputmode="numeric"
            value={editor.plan.speed_limit}
            on.change={editor.change(it => it.speed_limit = value)}
          />
        </label>
        <small class="muted">"100% is the frame's longer side in a second."</small>
      </div>
      <div class="fields">
        <label>
          "Tall: captions (%)"
          <input
            inputmode="numeric"
            value={editor.plan.tall_captions}
            on.change={editor.change(it => it.tall_captions = value)}
          />
        </label>
        <small class="muted">"How much of the bottom a phone covers, up to 40%."</small>
      </div>
      <SharingForm/>
    </div>
  </menus.Popover>
}

view SharingForm() {
  var seconds: F64? = @line.rate.seconds(@line.frame_count).round_to(2)

  <form class="fields" on.submit={retiming.fit(@seconds else return)}>
    <label>"Fit to (s)"<input inputmode="decimal" required value={edit @seconds}/></label>
    <button data-tip="Stretch or squeeze the moves to fill this time">"Fit"</button>
    <button
      type="button"
      data-tip="Give the faster moves more of the time"
      on.click={retiming.even_out()}
    >
      "Even out"
    </button>
  </form>
}
