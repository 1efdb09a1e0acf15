import icons { Icon }
import widgets/menus
import widgets/shortcuts
import ../state/commands

pub view Help() {
  <menus.Popover class="ghost icon wide-only" aria-label="Help" popup_label="Help">
    view label() { <Icon name={icons.keyboard}/> }
    <shortcuts.Sheet commands={commands.all}/>
    <small class="muted">"To magnify the stage, pinch, or hold Ctrl and turn the wheel."</small>
  </menus.Popover>
}
