// What the two charts share: how a drag begins, ends and is canceled.
import browser
import ./desk
import ./entries

// A chart that's dragged in. Its own `on.pointerdown` calls `begin_drag`, and its `on.pointermove`
// changes the draft. It needs a class, which is what brings its own file's styles to this element.
pub view DragArea(children: view(), ...svg) {
  <svg
    on.mount={take_entry_first(element)}
    on.pointerup={if desk.is_dragging(event.id) { desk.finish_drag() }}
    on.pointercancel={if desk.is_dragging(event.id) { desk.cancel_drag() }}
    ...
  >
    children()
  </svg>
}

// Returns false if the press wasn't with the main button, which is the only one that drags.
pub fn begin_drag(event: PointerEvent) -> Bool {
  if event.button != 0 { return false }
  desk.begin_drag(event.id)
  true
}

// Has a press on a chart leave the field before the chart hears of it. A mouse does that by itself,
// but a finger that drags doesn't move the focus.
fn take_entry_first(chart: Element) {
  chart.on_pointerdown(_ => entries.leave_field(), capture: true)
}
