// The tabs choose both what a drag on the stage does and which panel shows.
import widgets/tabs
import ../state/commands
import ../state/playback
import ../state/tools { Tool }
import ./artwork_panel { ArtworkPanel }
import ./camera_panel { CameraPanel }
import ./subjects_panel { SubjectsPanel }

pub view ToolTabs() {
  <div class="tool-bar" on.keydown={commands.keep_arrows(event)}>
    <tabs.Tabs
      id="tools"
      aria-label="Tools"
      items={Tool.all}
      selected={tools.tool}
      on.select={tools.pick(value)}
    >
      view label(tool) { {tool.label} }
    </tabs.Tabs>
    <p class="muted">{tools.tool.hint}</p>
  </div>
}

// Playing would take a keyframe's fields away from someone who's typing in them. The panel itself
// gets the focus when a control goes, so that's heard only inside it.
pub view ToolPanel() {
  <tabs.Panel id="tools" class="tool-panel">
    <div class="controls" on.focusin={playback.pause()}>
      match tools.tool {
        :artwork => <ArtworkPanel/>
        :subjects => <SubjectsPanel/>
        :camera => <CameraPanel/>
      }
    </div>
  </tabs.Panel>
}
