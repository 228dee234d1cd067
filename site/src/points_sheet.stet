// The profile as a table, for entering exact figures.
import browser
import unicode
import extra/data_table
import extra/data_table/cells
import extra/data_table/clipboard_text
import extra/data_table/grid
import widgets/dialog
import widgets/toasts
import ./desk
import ./figures { Figure }
import ./keys
import ./profile { Distance, Elevation, Point, Tenths, TreeHeight }
import ./report { Line }
import ./wording

const columns = [
  data_table.column("at", "Km", width: 74, numeric: true),
  data_table.column("ground", "Ground", width: 98, numeric: true),
  data_table.column("trees", "Trees", width: 84, numeric: true),
  data_table.column("margin", "Margin", width: 94, numeric: true),
  data_table.column("name", "Landmark", width: 160),
  data_table.column("allowance", "Allowance", width: 116, numeric: true),
]

fn put_points(points: [Point]) {
  desk.change_link((edit link) => for point in points { link.profile.put(point) })
}

// The verdict may be wrong without the figure, and the sheet may be closing, so it takes a toast.
fn warn(words: Str) { toasts.show(words, kind: :error, duration: 15s) }

pub view PointsSheet(on.close) {
  // A field that's removed isn't told that it has been left, so that has to come first.
  action close() {
    skip if running

    figures.leave_field()
    await next_draw()
    if has_unset_point() {
      warn("The new point wasn't kept, since Set point wasn't pressed.")
    }

    await on.close()
  }

  <dialog.Sheet side={:right} class="points" aria-label="Profile points" on.close={close()}>
    // A key that's pressed in a dialog doesn't reach the page.
    <div class="contents" on.keydown={keys.press(event)}>
      <header>
        <hgroup>
          <h2>"Profile points"</h2>
          <p>"{desk.checked.points.size.with_commas()} points. {wording.verdict(desk.verdict)}."</p>
        </hgroup>
        <button class="primary" on.click={close()}>"Done"</button>
      </header>
      <PointForm on.keydown.escape={on.close()}/>
      <PointTable/>
    </div>
  </dialog.Sheet>
}

fn has_figure(line: Line, figure: Figure, text: Str) -> Bool {
  Tenths.read(unicode.trim(text)) == if figure == :ground { line.ground } else { line.trees }
}

view PointTable() {
  // The grid doesn't report a pasted figure that its cell already showed. A place that isn't a
  // point would then follow its new neighbors, so those under a paste are made points with it.
  var under_paste: List<Point> = []

  // What's been typed over a cell, until the cell is left.
  var entry: grid.Editing<Line>? = none

  // This follows the settled plan, so that a drag doesn't sort the rows at every move.
  live lines = report.lines(desk.settled)
  live table =
    data_table.table(@lines, line => "{line.at}", columns, default_sort: "at", is_paged: false)
  live cursor = grid.cursor(
    @table,
    can_edit: (_, field) => field is "ground" | "trees" | "name",
    on.edit: put_points(replace(edit @under_paste, []) + value.map(change => change.after.point())),
  )

  // The key that begins an edit is in its field from the start, with no input event.
  fn note_first_key() {
    begun = @cursor.editing else return
    if begun.problem is not none { return }
    if begun.text != @table.cell_text(begun.record, begun.column.field) { @entry = begun }
  }

  // There are many ways to leave a cell, so this goes by what the cell has afterward.
  fn settle_entry() {
    typed = @entry.take() else return
    figure = Figure.from_name(typed.column.field) else return
    line = @lines.first_where(it => it.at == typed.record.at)

    // As with a paste, the grid doesn't report a figure that the cell already showed.
    if line is some(now) and has_figure(now, figure, typed.text) {
      return put_points([now.point()])
    }

    place = wording.kilometers(typed.record.at)
    what = if typed.text.is_blank() { "A blank" } else { "“{typed.text}”" }
    warn("{what} wasn't kept as the {figure.name} at {place}. {figure.takes}")
  }

  // When the grid ends an edit itself, its field is removed and the focus isn't heard to leave.
  task follow_edits {
    run while @cursor.editing is none

    settle_entry()
  }

  // This comes before the grid hears of the paste, while the rows are still as they were shown.
  fn begin_paste(text: Str) {
    block = @cursor.block else return
    if @cursor.editing is not none { return }
    rows = @cursor.lines[block.top..].filter_map(line => line.position())
    reached = @table.visible_columns[block.left..]
    (height, width) = (block.bottom - block.top + 1, block.right - block.left + 1)
    pasted = cells.paste(clipboard_text.read(text), rows, reached.size, height, width) else return
    with_figures = pasted.filter(
      it => reached[..it.texts.size].any(column => column.field is "ground" | "trees")
    )
    land = desk.settled.link.profile
    @under_paste = @table.rows_at(with_figures.map(it => it.row))
      .filter(line => land.points[land.nearest(line.at.units)].at != line.at)
      .map(line => line.point())
  }

  // If no cell changed, only the grid's words tell a paste that it took from one that it refused.
  fn end_paste() {
    places = replace(edit @under_paste, [])
    if not places.is_empty() and @cursor.news.starts_with("Changed") { put_points(places) }
  }

  fn listen_first(element: HTMLElement) {
    element.on_paste(
      event => begin_paste(event.clipboard_data?.get_data("text/plain") else ""),
      capture: true,
    )
    element.on_keydown(event => if event.key == "Escape" { @entry = none }, capture: true)
  }

  <p class="muted">
    "Heights are in meters. Type over the ground, trees or landmark, or paste a column."
  </p>
  <grid.Grid
    table={@table}
    cursor={@cursor}
    label="Profile points"
    class="table"
    on.mount={listen_first(element)}
    on.paste={end_paste()}
    on.focusin={note_first_key()}
    on.input={@entry = @cursor.editing}
    on.focusout={settle_entry()}
  >
    view cell(line, field) {
      <span class.blocked={field == "margin" and line.margin < 0}>
        {@table.cell_text(line, field)}
      </span>
    }
  </grid.Grid>

  // The grid refuses an entry or a paste in words of its own, on the line above this.
  <p class.blocked={@cursor.editing?.problem is not none}>
    "Ground: {Figure.ground.takes} " <br/> "Trees: {Figure.trees.takes}"
  </p>
}

// The fields are read, since a var doesn't hold a figure that its field refuses.
fn has_unset_point() -> Bool {
  document.query_selector_all("#new-point input").any(input => not input.value.is_blank())
}

view PointForm(...form) {
  var at: Distance? = none
  var ground: Elevation? = none
  var trees: TreeHeight? = none
  var name = ""
  var problem = ""

  fn submit() {
    (some(distance), some(elevation)) = (@at, @ground) else {
      @problem = "A point needs a distance and the ground's elevation."
      return
    }

    if distance > desk.link.profile.length {
      @problem = "The path is only {wording.kilometers(desk.link.profile.length)} long."
      return
    }

    put_points([desk.link.profile.entered(distance, elevation, @trees, @name.trim())])
    toasts.show("Set the point at {wording.kilometers(distance)}.")
    (@at, @ground, @trees, @name, @problem) = (none, none, none, "", "")
  }

  <form id="new-point" class="inline-form" on.submit={submit()} on.input={@problem = ""} ...>
    <label>
      "Km from A"
      <input inputmode="decimal" value={edit @at} on.mount={figures.explain(element, :distance)}/>
    </label>
    <label>
      "Elevation, m" <input value={edit @ground} on.mount={figures.explain(element, :ground)}/>
    </label>
    <label>
      "Tree height, m"
      <input inputmode="decimal" value={edit @trees} on.mount={figures.explain(element, :trees)}/>
    </label>
    <label>"Name" <input maxlength="24" value={edit @name}/></label>
    <button>"Set point"</button>
    if not @problem.is_empty() { <p class="danger" role="alert">{@problem}</p> }
  </form>
}
