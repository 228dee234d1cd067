// The profile as a table, for entering exact figures.
import browser
import extra/data_table
import extra/data_table/cells
import extra/data_table/clipboard_text
import extra/data_table/grid
import widgets/dialog
import widgets/toasts
import ./desk
import ./figures { Figure }
import ./keys
import ./profile { Distance, Elevation, Point, TreeHeight }
import ./report { Line }
import ./wording

const columns = [
  data_table.column("at", "Km", width: 74, numeric: true),
  data_table.column("ground", "Ground", width: 98, numeric: true),
  data_table.column("trees", "Trees", width: 84, numeric: true),
  data_table.column("margin", "Margin", width: 94, numeric: true),
  data_table.column("name", "Landmark", width: 160),
  data_table.column("allowance", "Allowance", width: 116, numeric: true),
]

fn put_points(points: [Point]) {
  desk.change_link((edit link) => for point in points { link.profile.put(point) })
}

pub view PointsSheet(on.close) {
  <dialog.Sheet side={:right} class="points" aria-label="Profile points" on.close={on.close()}>
    // A key that's pressed in a dialog doesn't reach the page.
    <div class="contents" on.keydown={keys.press(event)}>
      <header>
        <hgroup>
          <h2>"Profile points"</h2>
          <p>"{desk.checked.points.size.with_commas()} points. {wording.verdict(desk.verdict)}."</p>
        </hgroup>
        <button class="primary" on.click={on.close()}>"Done"</button>
      </header>
      <PointForm/>
      <PointTable/>
    </div>
  </dialog.Sheet>
}

view PointTable() {
  // The grid doesn't report a pasted figure that its cell already showed. A place that isn't a
  // point would then follow its new neighbors, so those under a paste are made points with it.
  var under_paste: List<Point> = []

  // This follows the settled plan, so that a drag doesn't sort the rows at every move.
  live lines = report.lines(desk.settled)
  live table =
    data_table.table(@lines, line => "{line.at}", columns, default_sort: "at", is_paged: false)
  live cursor = grid.cursor(
    @table,
    can_edit: (_, field) => field is "ground" | "trees" | "name",
    on.edit: put_points(replace(edit @under_paste, []) + value.map(change => change.after.point())),
  )

  // This comes before the grid hears of the paste, while the rows are still as they were shown.
  fn begin_paste(text: Str) {
    block = @cursor.block else return
    if @cursor.editing is not none { return }
    rows = @cursor.lines[block.top..].filter_map(line => line.position())
    reached = @table.visible_columns[block.left..]
    (height, width) = (block.bottom - block.top + 1, block.right - block.left + 1)
    pasted = cells.paste(clipboard_text.read(text), rows, reached.size, height, width) else return
    with_figures = pasted.filter(
      it => reached[..it.texts.size].any(column => column.field is "ground" | "trees")
    )
    land = desk.settled.link.profile
    @under_paste = @table.rows_at(with_figures.map(it => it.row))
      .filter(line => land.points[land.nearest(line.at.units)].at != line.at)
      .map(line => line.point())
  }

  // If no cell changed, only the grid's words tell a paste that it took from one that it refused.
  fn end_paste() {
    places = replace(edit @under_paste, [])
    if not places.is_empty() and @cursor.news.starts_with("Changed") { put_points(places) }
  }

  <p class="muted">
    "Heights are in meters. Type over the ground, trees or landmark, or paste a column."
  </p>
  <grid.Grid
    table={@table}
    cursor={@cursor}
    label="Profile points"
    class="table"
    on.mount={element.on_paste(
      event => begin_paste(event.clipboard_data?.get_data("text/plain") else ""),
      capture: true,
    )}
    on.paste={end_paste()}
  >
    view cell(line, field) {
      <span class.blocked={field == "margin" and line.margin < 0}>
        {@table.cell_text(line, field)}
      </span>
    }
  </grid.Grid>

  // The grid refuses an entry or a paste in words of its own, on the line above this.
  <p class.blocked={@cursor.editing?.problem is not none}>
    "Ground: {Figure.ground.takes} " <br/> "Trees: {Figure.trees.takes}"
  </p>
}

view PointForm() {
  var at: Distance? = none
  var ground: Elevation? = none
  var trees: TreeHeight? = none
  var name = ""
  var problem = ""

  fn submit() {
    (some(distance), some(elevation)) = (@at, @ground) else {
      @problem = "A point needs a distance and the ground's elevation."
      return
    }

    if distance > desk.link.profile.length {
      @problem = "The path is only {wording.kilometers(desk.link.profile.length)} long."
      return
    }

    put_points([desk.link.profile.entered(distance, elevation, @trees, @name.trim())])
    toasts.show("Set the point at {wording.kilometers(distance)}.")
    (@at, @ground, @trees, @name, @problem) = (none, none, none, "", "")
  }

  <form class="inline-form" on.submit={submit()} on.input={@problem = ""}>
    <label>
      "Km from A"
      <input inputmode="decimal" value={edit @at} on.mount={figures.explain(element, :distance)}/>
    </label>
    <label>
      "Elevation, m" <input value={edit @ground} on.mount={figures.explain(element, :ground)}/>
    </label>
    <label>
      "Tree height, m"
      <input inputmode="decimal" value={edit @trees} on.mount={figures.explain(element, :trees)}/>
    </label>
    <label>"Name" <input maxlength="24" value={edit @name}/></label>
    <button>"Set point"</button>
    if not @problem.is_empty() { <p class="danger" role="alert">{@problem}</p> }
  </form>
}
