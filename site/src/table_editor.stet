// Edits the table under Points, where a figure that's entered makes its place a point.
//
// The grid only reports the cells that change. But a figure that its cell already showed has to
// make a point too, or the place would go on following its neighbors. So every entry, typed or
// pasted, takes these steps:
//
// 1. It's noted, before the grid acts on it.
// 2. If the grid reports a change, it's kept with that change, as one step to undo.
// 3. Otherwise it's settled once the grid has done with it: kept if it was taken, or else dropped.
import browser
import unicode
import extra/data_table
import extra/data_table/cells
import extra/data_table/clipboard_text
import extra/data_table/grid
import ./desk
import ./entries
import ./figures { Figure }
import ./profile { Distance, Point, Tenths }
import ./report { Line }
import ./wording

// The columns that take a figure. `field` is the column's field in a `Line`.
table FigureColumn | field: Str | figure: Figure | noun: Str {
  ground           | "ground"   | :ground        | "the ground"
  trees            | "trees"    | :trees         | "the trees"
}

fn FigureColumn.shown_in(self, line: Line) -> Tenths {
  match self {
    :ground => line.ground
    :trees => line.trees
  }
}

fn figure_column(field: Str) -> FigureColumn? {
  FigureColumn.all.first_where(column => column.field == field)
}

// What's been typed over a figure, or the places that a paste has figures for.
type Entry = typed(Typed) | pasted(List<Point>)

data Typed { at: Distance, column: FigureColumn, text: Text }

pub helper table_editor(table: data_table.table<Line>) {
  var entry: Entry? = none

  pub live cursor = grid.cursor(
    table,
    can_edit: (_, field) => field == "name" or figure_column(field) is not none,
    on.edit: keep(value.map(change => change.after.point())),
  )

  // A listener that captures comes before the grid's own, and the others come after it.
  pub fn listen_to(element: HTMLElement) {
    element.on_focusin(_ => note_first_key())
    element.on_input(_ => note_typing())
    element.on_keydown(event => if event.key == "Escape" { @entry = none }, capture: true)
    element.on_focusout(_ => settle())

    // A paste into a cell that's open is just more typing.
    element.on_paste(event => if @cursor.editing is none { note_paste(event) }, capture: true)
    element.on_paste(_ => if @cursor.editing is none { settle() })
  }

  // When the grid closes a cell itself, its field is removed and the focus isn't heard to leave.
  task settle_closed_cell {
    run while @cursor.editing is none

    settle()
  }

  // The key that opens a cell is in its field from the start, with no input event.
  fn note_first_key() {
    begun = @cursor.editing else return
    if begun.problem is not none { return }
    if begun.text != table.cell_text(begun.record, begun.column.field) { note_typing() }
  }

  fn note_typing() {
    @entry = none
    editing = @cursor.editing else return
    column = figure_column(editing.column.field) else return
    @entry = :typed(Typed { at: editing.record.at, column, text: editing.text })
  }

  // This lays the paste over the rows as the grid is about to, while they're still as they were.
  fn note_paste(event: ClipboardEvent) {
    block = @cursor.block else return
    values = clipboard_text.read(event.clipboard_data?.get_data("text/plain") else "")
    rows = @cursor.lines[block.top..].filter_map(line => line.position())
    reached = table.visible_columns[block.left..]
    (height, width) = (block.bottom - block.top + 1, block.right - block.left + 1)
    pasted = cells.paste(values, rows, reached.size, height, width) else return
    first_figure = reached.find_where(it => figure_column(it.field) is not none) else return
    lines = table.rows_at(pasted.filter(it => it.texts.size > first_figure).map(it => it.row))

    // It may cover thousands of places that are points already.
    land = desk.settled.link.profile
    @entry = :pasted(lines.filter(line => not land.has_point_at(line.at)).map(line => line.point()))
  }

  fn keep(changed: [Point]) {
    entered: List<Point> = match @entry.take() {
      some(:typed(typed)) => if line_at(typed.at) is some(line) { [line.point()] } else { [] }
      some(:pasted(places)) => places
      none => []
    }

    desk.put_points(entered + changed)
  }

  fn settle() {
    unreported = @entry else return
    if was_taken(unreported) { return keep([]) }
    @entry = none

    // The grid's own line says why it refused a paste, but says nothing once a cell is left.
    if unreported is :typed(typed) { entries.warn_of_loss(not_kept(typed)) }
  }

  fn was_taken(unreported: Entry) -> Bool {
    match unreported {
      // There are many ways to leave a cell, so this goes by what the cell has afterward.
      :typed(typed) => line_at(typed.at) is some(line)
        and Tenths.read(unicode.trim(typed.text)) == typed.column.shown_in(line)

      // The cells can't tell, since the grid refuses a paste of 130.00 even over 130.0. Its status
      // is all that it gives, and that reads "Changed 0 cells" for a paste that it took.
      :pasted(_) => @cursor.news.starts_with("Changed")
    }
  }

  // It's none if another tab has taken the row away.
  fn line_at(at: Distance) -> Line? { table.records.first_where(line => line.at == at) }
}

fn not_kept(typed: Typed) -> Text {
  what = if typed.text.is_blank() { "A blank" } else { "“{typed.text}”" }
  place = wording.kilometers(typed.at)
  "{what} wasn't kept as {typed.column.noun} at {place}. {typed.column.figure.takes}"
}
