// The plan that's being worked on, and what follows from it. Every change goes through here.
import extra/undo
import ./clearance
import ./link { Link }
import ./plan { Plan }
import ./shelf
import ./trade

var history = undo.History<Plan>.new(max_steps: 200)

// A drag changes a draft, which becomes one step of the history when the pointer is let go.
data Drag { pointer: Int, draft: Plan }

var drag: Drag? = none

// The plan without the drag that's under way.
pub live settled = shelf.current
pub live current: Plan = @drag?.draft else @settled

pub live link = @current.link
pub live heights = @current.heights
pub live checked = @link.profile.checked()
pub live verdict = clearance.controlling(@link, @heights)
pub live cheapest = trade.cheapest(@link)

pub live has_drag = @drag is not none
pub live can_undo = @history.can_undo()
pub live can_redo = @history.can_redo()

// With `is_same_step`, one Undo takes back both this change and the one before it.
pub fn change(make_change: fn(edit Plan), is_same_step: Bool = false) {
  finish_drag()
  var changed = copy @settled
  make_change(edit changed)
  keep(changed, is_same_step)
}

pub fn change_link(make_change: fn(edit Link)) {
  change((edit edited) => edited.change_link(make_change))
}

// A change to the whole plan or all of its ground, after which the old one can be brought back.
pub fn replace_plan(make_change: fn(edit Plan)) {
  finish_drag()
  var changed = copy @settled
  make_change(edit changed)
  if changed == @settled { return }
  @history.record(@settled)
  shelf.replace_with(changed)
}

fn keep(changed: Plan, is_same_step: Bool) {
  if changed == @settled { return }
  if not is_same_step or @history.can_redo() { @history.record(@settled) }
  shelf.save(changed)
}

// A second finger takes over from the first.
pub fn begin_drag(pointer: Int) {
  finish_drag()
  @drag = Drag { pointer, draft: @settled }
}

pub fn is_dragging(pointer: Int) -> Bool { @drag?.pointer == pointer }

pub fn change_draft(make_change: fn(edit Plan)) {
  if edit @drag is some(held) { make_change(edit held.draft) }
}

pub fn finish_drag() {
  if @drag.take() is some(held) { keep(held.draft, false) }
}

pub fn cancel_drag() { @drag = none }

// In the middle of a drag, this takes back just the drag.
pub fn undo() {
  if @drag.take() is not none { return }
  var earlier = copy @settled
  if @history.undo(edit earlier) { shelf.save(earlier) }
}

pub fn redo() {
  cancel_drag()
  var later = copy @settled
  if @history.redo(edit later) { shelf.save(later) }
}

// Another tab has changed the plan, and an Undo here would erase its work.
pub fn hear_other_tab() {
  cancel_drag()
  @history.clear()
}
