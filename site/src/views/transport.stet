import icons { Icon }
import ../state/editor
import ../state/playback
import ../state/pushing
import ./video_settings { VideoSettings }

pub view Transport() {
  <div class="row transport">
    <PlayControls/>
    <div class="row end">
      // Space is a switch's only key, so here it doesn't play.
      <label class="pushing" on.keydown={if event.key == " " { event.stop_propagation() }}>
        <input
          type="checkbox"
          role="switch"
          checked={pushing.is_on}
          on.change={pushing.set(checked)}
        />
        "Push later keyframes"
      </label>
      <VideoSettings/>
    </div>
  </div>
}

pub view PlayControls() {
  <SkipButton label="Previous keyframe" to={playback.previous_keyframe}>
    <Icon name={icons.skip_back}/>
  </SkipButton>
  <button
    class="icon play"
    aria-label={if playback.is_playing { "Pause" } else { "Play" }}
    on.click={playback.toggle()}
  >
    <Icon name={if playback.is_playing { icons.pause } else { icons.play }}/>
  </button>
  <SkipButton label="Next keyframe" to={playback.next_keyframe}>
    <Icon name={icons.skip_forward}/>
  </SkipButton>
  <p class="clock">
    <b>{editor.plan.timeline.rate.time_text(playback.frame)}</b>
    <span class="muted">" frame {playback.frame}"</span>
  </p>
}

view SkipButton(label: Str, to: Int?, children: view()) {
  <button
    class="ghost icon"
    aria-label={label}
    data-tip={label}
    disabled={to is none}
    on.click={playback.seek(to else return)}
  >
    children()
  </button>
}
