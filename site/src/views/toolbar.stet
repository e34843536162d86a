import icons { Icon }
import widgets/menus
import ../editor
import ../samples { Sample }
import ../sharing

pub view Toolbar() {
  <div class="toolbar">
    <menus.Menu class="ghost">
      view label() { "Layouts" <Icon name={icons.chevron_down}/> }
      for sample in Sample.all {
        <menus.MenuItem
          aria-label={sample.title}
          on.click={editor.open(sample.plan(), sample.title)}
        >
          <span class="sample">{sample.title}<small class="muted">{sample.note}</small></span>
        </menus.MenuItem>
      }
    </menus.Menu>
    <button
      class="ghost icon"
      aria-label="Undo"
      data-tip="Undo"
      disabled={not editor.can_undo}
      on.click={editor.undo_step()}
    >
      <Icon name={icons.undo_2}/>
    </button>
    <button
      class="ghost icon"
      aria-label="Redo"
      data-tip="Redo"
      disabled={not editor.can_redo}
      on.click={editor.redo_step()}
    >
      <Icon name={icons.redo_2}/>
    </button>
    <button
      class="ghost icon"
      aria-label="Copy link"
      data-tip="Copy a link to this layout"
      on.click={sharing.copy_link()}
    >
      <Icon name={icons.link}/>
    </button>
  </div>
}
