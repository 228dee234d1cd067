// The buttons that act on the whole plan.
import icons { Icon }
import uploads
import widgets/menus
import ./desk
import ./examples { Example }
import ./files
import ./shelf
import ./wording

pub view Toolbar() {
  <div class="toolbar">
    <button
      class="ghost icon"
      aria-label="Undo"
      data-tip="Undo"
      disabled={not desk.can_undo}
      on.click={desk.undo()}
    >
      <Icon name={icons.undo_2}/>
    </button>
    <button
      class="ghost icon"
      aria-label="Redo"
      data-tip="Redo"
      disabled={not desk.can_redo}
      on.click={desk.redo()}
    >
      <Icon name={icons.redo_2}/>
    </button>
    <button class="ghost" on.click={desk.change((edit plan) => plan = plan.swapped())}>
      <Icon name={icons.arrow_left_right}/><span>"Swap ends"</span>
    </button>
    <menus.Menu class="ghost">
      view label() { <Icon name={icons.mountain}/><span>"Examples"</span> }
      for example in Example.all {
        <menus.MenuItem on.click={desk.replace_plan((edit plan) => plan = example.plan())}>
          {example.title}
        </menus.MenuItem>
      }
    </menus.Menu>
    <EarlierPlans/>
    <uploads.FileButton
      class="ghost"
      accept=".csv,.tsv,.txt,.json"
      multiple={false}
      on.files={for file in value { files.open(file) }}
    >
      <Icon name={icons.folder_open}/><span>"Open"</span>
    </uploads.FileButton>
    <menus.Menu class="ghost">
      view label() { <Icon name={icons.download}/><span>"Save"</span> }
      <menus.MenuItem on.click={files.download_plan()}>"The whole plan, as JSON"</menus.MenuItem>
      <menus.MenuItem on.click={files.download_survey()}>
        "The points and their margins, as CSV"
      </menus.MenuItem>
    </menus.Menu>
  </div>
}

view EarlierPlans() {
  <menus.Menu class="ghost">
    view label() { <Icon name={icons.history}/><span>"Earlier plans"</span> }
    for i, kept in shelf.earlier_plans key i {
      <menus.MenuItem on.click={desk.replace_plan((edit plan) => plan = kept)}>
        <div class="earlier">
          {wording.sites(kept.link)} " " <small>{wording.pair(kept.heights)}</small>
        </div>
      </menus.MenuItem>
    }
    if shelf.are_earlier_unreadable {
      <p class="earlier danger">"The earlier plans in this browser can't be read."</p>
    } else if shelf.earlier_plans.is_empty() {
      <p class="earlier muted">
        "None yet. A plan is kept here when an example or a file replaces it."
      </p>
    }
  </menus.Menu>
}
