// Both versions side by side, as large as the window allows.
import icons { Icon }
import widgets/dialog
import ../state/playback
import ./previews { Previews }
import ./transport { PlayControls }

pub view Theater(on.close) {
  fn close() {
    playback.pause()
    on.close()
  }

  <dialog.Dialog class="theater" aria-label="Both versions" on.close={close()}>
    <Previews/>
    <div class="row controls">
      <PlayControls/>
      <input
        type="range"
        aria-label="Frame"
        autofocus
        min="0"
        max={playback.last_frame}
        value={playback.frame}
        on.input={playback.seek(value)}
        on.keydown.space.prevent={playback.toggle()}
      />
      <button class="ghost icon" aria-label="Close" on.click={close()}>
        <Icon name={icons.x}/>
      </button>
    </div>
  </dialog.Dialog>
}
