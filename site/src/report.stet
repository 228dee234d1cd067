// A line of figures for each point of the profile.
import fields
import ./clearance
import ./plan { Plan }
import ./profile { Distance, Elevation, Point, Tenths, TreeHeight }
import ./wording

// `margin` is the least in any air condition, rounded down, and `air` names that condition.
pub data Line {
  at: Distance,
  name: Text,
  ground: Elevation,
  trees: TreeHeight,
  margin: Tenths,
  air: Text,
}

pub Line is fields.Fields

pub fn Line.point(self) -> Point {
  Point { at: @at, ground: @ground, trees: @trees, name: @name.trim() }
}

pub fn lines(plan: Plan) -> List<Line> { plan.link.profile.points.map(point => line(plan, point)) }

fn line(plan: Plan, point: Point) -> Line {
  worst = plan.link.airs.max_by(air => clearance.level_needed(plan.link, point, air))
    else panic("a link has an air condition")
  Line {
    at: point.at,
    name: point.name,
    ground: point.ground,
    trees: point.trees,
    margin: Tenths.units(clearance.margin(plan.link, plan.heights, point, worst).floor_div(100)),
    air: wording.air_name(worst),
  }
}
