// The buttons that act on the whole plan.
import icons { Icon }
import uploads
import widgets/menus
import ./desk
import ./examples { Example }
import ./files

pub view Toolbar() {
  <div class="toolbar">
    <button
      class="ghost icon"
      aria-label="Undo"
      data-tip="Undo"
      disabled={not desk.can_undo}
      on.click={desk.undo()}
    >
      <Icon name={icons.undo_2}/>
    </button>
    <button
      class="ghost icon"
      aria-label="Redo"
      data-tip="Redo"
      disabled={not desk.can_redo}
      on.click={desk.redo()}
    >
      <Icon name={icons.redo_2}/>
    </button>
    <button class="ghost" on.click={desk.change((edit plan) => plan = plan.swapped())}>
      <Icon name={icons.arrow_left_right}/><span>"Swap ends"</span>
    </button>
    <menus.Menu class="ghost">
      view label() { <Icon name={icons.mountain}/><span>"Examples"</span> }
      for example in Example.all {
        <menus.MenuItem on.click={desk.change((edit plan) => plan = example.plan())}>
          {example.title}
        </menus.MenuItem>
      }
    </menus.Menu>
    <uploads.FileButton
      class="ghost"
      accept=".csv,.tsv,.txt,.json"
      multiple={false}
      on.files={for file in value { files.open(file) }}
    >
      <Icon name={icons.folder_open}/><span>"Open"</span>
    </uploads.FileButton>
    <menus.Menu class="ghost">
      view label() { <Icon name={icons.download}/><span>"Save"</span> }
      <menus.MenuItem on.click={files.download_plan()}>"The whole plan, as JSON"</menus.MenuItem>
      <menus.MenuItem on.click={files.download_survey()}>
        "The points and their margins, as CSV"
      </menus.MenuItem>
    </menus.Menu>
  </div>
}
