import icons { Icon }
import ../state/editor
import ../state/playback
import ./video_settings { VideoSettings }

pub view Transport() {
  live line = editor.plan.timeline

  <div class="row transport">
    <button
      class="icon play"
      aria-label={if playback.is_playing { "Pause" } else { "Play" }}
      on.click={playback.toggle()}
    >
      <Icon name={if playback.is_playing { icons.pause } else { icons.play }}/>
    </button>
    <p class="clock">
      <b>{@line.rate.time_text(playback.frame)}</b>
      <span class="muted">" frame {playback.frame}"</span>
    </p>
    <div class="end"><VideoSettings/></div>
  </div>
}
