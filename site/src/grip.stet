// What a drag in the side view does to the plan.
import ./brush { Layer, Place }
import ./link { End }
import ./physics { Meters }
import ./plan { Plan }
import ./scale { whole }

pub table Tool | label: Str | hint: Str {
  inspect      | "Inspect"  | "Drag an antenna up or down its mast."
  hills        | "Hills"    | "Drag up to raise a hill, or down to dig."
  ground       | "Ground"   | "Draw the line of the ground."
  trees        | "Trees"    | "Draw the treetops, or go below the ground to fell."
}

// What the pointer has hold of. A stroke remembers how far it has got.
pub type Grip = antenna(End) | hill(Meters) | stroke(Layer, Place)

// What a press takes hold of, if it isn't on an antenna.
pub fn Tool.grip(self, place: Place) -> Grip? {
  match self {
    :inspect => none
    :hills => :hill(place.at)
    :ground => :stroke(:ground, place)
    :trees => :stroke(:trees, place)
  }
}

// Brings `draft` up to date with a pointer that's at `place`, and has risen by `rise` meters since
// it was pressed. `before` is the plan as it was then.
pub fn Grip.apply(self, edit draft: Plan, before: Plan, place: Place, rise: F64) {
  match self {
    :antenna(end) => draft.move_antenna(end, before.heights.at(end) + whole(rise))
    :hill(center) => {
      draft = before
      draft.change_link((edit link) => brush.pull_hill(edit link.profile, center, rise))
    }
    :stroke(layer, from) =>
      draft.change_link((edit link) => { brush.draw_line(edit link.profile, layer, from, place) })
  }
}

pub fn Grip.moved_to(self, place: Place) -> Grip {
  if self is :stroke(layer, _) { :stroke(layer, place) } else { self }
}
