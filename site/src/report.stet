// A line of figures for each place that's checked.
import fields
import ./clearance
import ./places { Place }
import ./plan { Plan }
import ./profile { Distance, Elevation, Point, Tenths, TreeHeight }
import ./wording

// `margin` is the least in any air condition, rounded down, and `air` names that condition.
// `allowance` has come off the margin, and is no part of `ground` or `trees`.
pub data Line {
  at: Distance,
  name: Text,
  ground: Elevation,
  trees: TreeHeight,
  margin: Tenths,
  air: Text,
  allowance: Tenths,
}

pub Line is fields.Fields

// The point that a line's place becomes when it's edited.
pub fn Line.point(self) -> Point {
  Point { at: @at, ground: @ground, trees: @trees, name: @name.trim() }
}

pub fn lines(plan: Plan) -> List<Line> {
  spec places = plan.link.places()
  claim result.size == places.size
  claim every i, place in places { result[i] == line(plan, place) }

  // The table and the verdict never disagree.
  claim (every each_line in result { each_line.margin >= 0 })
    == clearance.is_clear(plan.link, plan.heights)

  plan.link.places().map(place => line(plan, place))
}

fn line(plan: Plan, place: Place) -> Line {
  require place.at <= plan.link.profile.length
  claim result.at == place.at and result.name == place.name
  claim result.ground == place.ground and result.trees == place.trees
  claim (100 * result.allowance.units - clearance.allowance(plan.link, place)).abs() <= 50

  // It shows no more room than any air condition leaves, and names one that leaves just that much.
  claim every air in plan.link.airs {
    100 * result.margin.units <= clearance.margin(plan.link, plan.heights, place, air)
  }

  claim any air in plan.link.airs {
    result.air == wording.air_name(air)
      and clearance.margin(plan.link, plan.heights, place, air) < 100 * (result.margin.units + 1)
  }

  worst = plan.link.airs.max_by(air => clearance.level_needed(plan.link, place, air))
    else panic("a link has an air condition")
  Line {
    at: place.at,
    name: place.name,
    ground: place.ground,
    trees: place.trees,
    margin: Tenths.units(clearance.margin(plan.link, plan.heights, place, worst).floor_div(100)),
    air: wording.air_name(worst),
    allowance: wording.nearest_tenth(clearance.allowance(plan.link, place)),
  }
}
