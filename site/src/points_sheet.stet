// The profile as a table, for entering exact figures.
import browser
import extra/data_table
import extra/data_table/grid
import widgets/dialog
import widgets/toasts
import ./desk
import ./entries
import ./figures { Figure }
import ./keys
import ./profile { Distance, Elevation, TreeHeight }
import ./profile_edits
import ./report
import ./table_editor { table_editor }
import ./wording

const columns = [
  data_table.column("at", "Km", width: 74, numeric: true),
  data_table.column("ground", "Ground", width: 98, numeric: true),
  data_table.column("trees", "Trees", width: 84, numeric: true),
  data_table.column("margin", "Margin", width: 94, numeric: true),
  data_table.column("name", "Landmark", width: 160),
  data_table.column("allowance", "Allowance", width: 116, numeric: true),
]

pub view PointsSheet(on.close) {
  var point_form: HTMLElement? = none

  // A field that's removed isn't told that it has been left, so that has to come first.
  action close() {
    skip if running

    entries.leave_field()
    await next_draw()
    if @point_form is some(form) and entries.are_waiting_in(form) {
      entries.warn_of_loss("The new point wasn't kept, since Set point wasn't pressed.")
    }

    await on.close()
  }

  <dialog.Sheet side={:right} class="points" aria-label="Profile points" on.close={close()}>
    // A key that's pressed in a dialog doesn't reach the page.
    <div class="contents" on.keydown={keys.press(event)}>
      <header>
        <hgroup>
          <h2>"Profile points"</h2>
          <p>"{desk.places.size.with_commas()} points. {wording.verdict(desk.verdict)}."</p>
        </hgroup>
        <button class="primary" on.click={close()}>"Done"</button>
      </header>
      <PointForm on.mount={@point_form = element} on.keydown.escape={on.close()}/>
      <PointTable/>
    </div>
  </dialog.Sheet>
}

view PointTable() {
  // This follows the settled plan, so that a drag doesn't sort the rows at every move.
  live lines = report.lines(desk.settled)
  live table =
    data_table.table(@lines, line => "{line.at}", columns, default_sort: "at", is_paged: false)
  live editor = table_editor(@table)

  <p class="muted">
    "Heights are in meters. Type over the ground, trees or landmark, or paste a column."
  </p>
  <grid.Grid
    table={@table}
    cursor={@editor.cursor}
    label="Profile points"
    class="table"
    on.mount={@editor.listen_to(element)}
  >
    view cell(line, field) {
      <span class.blocked={field == "margin" and line.margin < 0}>
        {@table.cell_text(line, field)}
      </span>
    }
  </grid.Grid>

  // The grid refuses an entry or a paste in words of its own, on the line above this.
  <p class.blocked={@editor.cursor.editing?.problem is not none}>
    "Ground: {Figure.ground.takes} " <br/> "Trees: {Figure.trees.takes}"
  </p>
}

view PointForm(...form) {
  var at: Distance? = none
  var ground: Elevation? = none
  var trees: TreeHeight? = none
  var name = ""
  var problem = ""

  fn submit() {
    (some(distance), some(elevation)) = (@at, @ground) else {
      @problem = "A point needs a distance and the ground's elevation."
      return
    }

    if distance > desk.link.profile.length {
      @problem = "The path is only {wording.kilometers(desk.link.profile.length)} long."
      return
    }

    point = profile_edits.entered(desk.link.profile, distance, elevation, @trees, @name.trim())
    desk.put_points([point])
    toasts.show("Set the point at {wording.kilometers(distance)}.")
    (@at, @ground, @trees, @name, @problem) = (none, none, none, "", "")
  }

  <form class="inline-form" on.submit={submit()} on.input={@problem = ""} ...>
    <label>
      "Km from A"
      <input inputmode="decimal" value={edit @at} on.mount={figures.explain(element, :distance)}/>
    </label>
    <label>
      "Elevation, m" <input value={edit @ground} on.mount={figures.explain(element, :ground)}/>
    </label>
    <label>
      "Tree height, m"
      <input inputmode="decimal" value={edit @trees} on.mount={figures.explain(element, :trees)}/>
    </label>
    <label>"Name" <input maxlength="24" value={edit @name}/></label>
    <button>"Set point"</button>
    if not @problem.is_empty() { <p class="danger" role="alert">{@problem}</p> }
  </form>
}
