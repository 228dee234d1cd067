// Finds the places where a link is checked.
import ./filling { is_filling, point_along }
import ./profile { PathLength, Point, Profile, is_step }

// A place is one of a profile's points, or is between two of them near a mast. It has the same
// figures as a point, but only points are saved, so the others keep to the straight lines after any
// edit.
pub type Place = Point

pub fn along(profile: Profile) -> List<Place> {
  claim never panics
  claim result.size >= 2 and result[0].at == 0 and result[result.size - 1].at == profile.length
  claim every place in result { place.at <= profile.length }
  claim every i in 1..result.size {
    is_step(result[i - 1], result[i], profile.length)
      and is_close(result[i - 1], result[i], profile.length)
  }

  // It has every point, and the only others are those that bridge a gap.
  claim every place: Place {
    result.has(place)
      == (profile.points.has(place) or any i in 1..profile.points.size {
        bridges(place, profile.points[i - 1], profile.points[i], profile.length)
      })
  }

  var places: List<Place> = [profile.first()]
  for i in 1..profile.points.size {
    invariant i <= places.size <= profile.points[i - 1].at.units + 1
      and places[0] == profile.first()
      and places[places.size - 1] == profile.points[i - 1]
    invariant every j in 1..places.size {
      is_step(places[j - 1], places[j], profile.length)
        and is_close(places[j - 1], places[j], profile.length)
    }

    invariant every place: Place {
      places.has(place)
        == (profile.points[..i].has(place) or any j in 1..i {
          bridges(place, profile.points[j - 1], profile.points[j], profile.length)
        })
    }

    places.extend(places_between(profile.points[i - 1], profile.points[i], profile.length))
    places.push(profile.points[i])
  }

  places
}

// The zone widens fastest beside a mast, so places have to be closer together there.
fn is_close(from: Place, to: Place, length: PathLength) -> Bool {
  to.at.units - from.at.units <= max(10, min(from.at.units, length.units - to.at.units))
}

// Round distances from a mast, in meters, each no more than twice the one before. The last is a
// hundredth of the longest path, past which the points are close enough by themselves.
const rungs = [10, 20, 30, 50, 100, 200, 300, 500, 1000, 1500]

fn is_rung(at: Int, length: PathLength) -> Bool { rungs.has(at) or rungs.has(length.units - at) }

// Whether a place is on the straight lines across a gap that's too wide, at a rung from either
// mast.
pub spec fn bridges(place: Place, from: Point, to: Point, length: PathLength) -> Bool {
  not is_close(from, to, length) and is_rung(place.at.units, length) and is_filling(place, from, to)
}

fn places_between(from: Point, to: Point, length: PathLength) -> List<Place> {
  require is_step(from, to, length) and to.at <= length
  claim never panics
  claim result.size < to.at.units - from.at.units
  claim every place: Place { result.has(place) == bridges(place, from, to, length) }
  claim is_close(from, result.first() else to, length)
  claim is_close(result.last() else from, to, length)
  claim every i in 1..result.size {
    result[i - 1].at < result[i].at and is_close(result[i - 1], result[i], length)
  }

  var places = List<Place>()
  if is_close(from, to, length) { return places }
  for at in from.at.units + 1..to.at.units {
    invariant every place: Place {
      places.has(place) == (place.at.units < at and bridges(place, from, to, length))
    }

    invariant has_no_rung((places.last() else from).at.units, at, length)

    if is_rung(at, length) { places.push(point_along(from, to, at - from.at.units)) }
  }

  places
}

spec fn has_no_rung(from: Int, to: Int, length: PathLength) -> Bool {
  every rung in rungs { not from < rung < to and not from < length.units - rung < to }
}
