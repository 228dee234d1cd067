// The plan that's being worked on, and what follows from it. Every change goes through here.
import extra/undo
import ./clearance
import ./link { Air, Link, follow_air }
import ./physics { Meters }
import ./plan { Plan }
import ./profile { Point }
import ./profile_edits
import ./shelf
import ./trade

var history = undo.History<Plan>.new(max_steps: 200)

// A drag changes a draft, which becomes one step of the history when the pointer is let go.
data Drag { pointer: Int, draft: Plan }

var drag: Drag? = none

// The air condition that the picture draws, by its position in the list as that last was.
data Choice { index: Size, airs: List<Air> } where index < airs.size

var choice: Choice? = none
pub live chosen_air: Size? = @choice?.index

// The plan without the drag that's under way.
pub live settled = shelf.current
pub live current: Plan = @drag?.draft else @settled

pub live link = @current.link
pub live heights = @current.heights
pub live places = @link.places()
pub live verdict = clearance.controlling(@link, @heights)
pub live cheapest = trade.cheapest(@link)

pub live has_drag = @drag is not none
pub live can_undo = @history.can_undo()
pub live can_redo = @history.can_redo()

// The position in `places` of the one that's nearest to a distance from end A.
pub fn nearest_place(meters: Meters) -> Size { profile.nearest_of(@places, meters) }

// How a change is kept. With `same`, one Undo takes back both it and the change before it. A
// `replacement` is of the whole plan or all of its ground, and the old one can be brought back.
pub type Step = own | same | replacement

pub fn change(make_change: fn(edit Plan), step: Step = :own) {
  finish_drag()
  var changed = copy @settled
  make_change(edit changed)
  keep(changed, step)
}

pub fn change_link(make_change: fn(edit Link)) {
  change((edit edited) => edited.change_link(make_change))
}

pub fn put_points(points: [Point]) {
  change_link(
    (edit edited) => for point in points { profile_edits.put(edit edited.profile, point) }
  )
}

pub fn replace_plan(make_change: fn(edit Plan)) { change(make_change, step: :replacement) }

fn keep(changed: Plan, step: Step) {
  if changed == @settled { return }
  if step != :same or @history.can_redo() { @history.record(@settled) }
  save(changed, is_replacement: step == :replacement)
}

fn save(changed: Plan, is_replacement: Bool = false) {
  if is_replacement { shelf.replace_with(changed) } else { shelf.save(changed) }
  follow_choice()
}

// With none, the picture follows the air condition that controls.
pub fn choose_air(index: Size?) {
  @choice = if index is some(chosen) {
    Choice { index: chosen, airs: @settled.link.airs }
  } else {
    none
  }
}

fn follow_choice() {
  chosen = @choice else return
  choose_air(follow_air(chosen.index, chosen.airs, @settled.link.airs))
}

// The lists alone wouldn't tell which of two identical air conditions has gone.
pub fn remove_air(index: Size) {
  before = @chosen_air
  change_link((edit edited) => edited.remove_air(index))
  chosen = before else return
  choose_air(if chosen == index { none } else if chosen > index { chosen - 1 } else { chosen })
}

// A second finger takes over from the first.
pub fn begin_drag(pointer: Int) {
  finish_drag()
  @drag = Drag { pointer, draft: @settled }
}

pub fn is_dragging(pointer: Int) -> Bool { @drag?.pointer == pointer }

pub fn change_draft(make_change: fn(edit Plan)) {
  if edit @drag is some(held) { make_change(edit held.draft) }
}

pub fn finish_drag() {
  if @drag.take() is some(held) { keep(held.draft, :own) }
}

pub fn cancel_drag() { @drag = none }

// In the middle of a drag, this takes back just the drag.
pub fn undo() {
  if @drag.take() is not none { return }
  var earlier = copy @settled
  if @history.undo(edit earlier) { save(earlier) }
}

pub fn redo() {
  cancel_drag()
  var later = copy @settled
  if @history.redo(edit later) { save(later) }
}

// Another tab has changed the plan, and an Undo here would erase its work.
pub fn hear_other_tab() {
  cancel_drag()
  @history.clear()
  follow_choice()
}
