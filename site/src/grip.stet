// What a drag in the side view does to the plan.
import ./brush { Layer, Aim }
import ./link { End }
import ./physics { Meters }
import ./plan { Plan }
import ./scale { whole }

pub table Tool | label: Str | hint: Str {
  inspect      | "Inspect"  | "Drag an antenna up or down its mast."
  hills        | "Hills"    | "Drag up to raise a hill, or down to dig."
  ground       | "Ground"   | "Draw the line of the ground."
  trees        | "Trees"    | "Draw the treetops, or go below the ground to fell."
}

// What the pointer has hold of. A stroke remembers how far it has got.
pub type Grip = antenna(End) | hill(Meters) | stroke(Layer, Aim)

// What a press takes hold of, if it isn't on an antenna.
pub fn Tool.grip(self, aim: Aim) -> Grip? {
  match self {
    :inspect => none
    :hills => :hill(aim.at)
    :ground => :stroke(:ground, aim)
    :trees => :stroke(:trees, aim)
  }
}

// Brings `draft` up to date with a pointer that's at `aim`, and has risen by `rise` meters since
// it was pressed. `before` is the plan as it was then.
pub fn Grip.apply(self, edit draft: Plan, before: Plan, aim: Aim, rise: F64) {
  match self {
    :antenna(end) => draft.move_antenna(end, before.heights.at(end) + whole(rise))
    :hill(center) => {
      draft = before
      draft.change_link((edit link) => brush.pull_hill(edit link.profile, center, rise))
    }
    :stroke(layer, from) =>
      draft.change_link((edit link) => { brush.draw_line(edit link.profile, layer, from, aim) })
  }
}

pub fn Grip.moved_to(self, aim: Aim) -> Grip {
  if self is :stroke(layer, _) { :stroke(layer, aim) } else { self }
}
