// All that's entered about a link, apart from where its antennas are.
import json { Json }
import ./allowances { Allowances, Years }
import ./k_factor { DecimalFactor, Fraction, KFactor }
import ./mast { Height, Mast }
import ./physics { Frequency }
import ./places { Place }
import ./profile { Point, Profile }

pub const max_airs = 6
pub const min_share = 1
pub const max_share = 100

pub type Percent = Int where min_share <= it <= max_share

// An air condition. `share` is how much of the Fresnel zone's radius has to be clear in it.
pub data Air { name: Text, k: KFactor, share: Percent = 100 }

// A decimal is saved in `k`, as it was before there were fractions. A fraction is saved in place of
// it, so that an older page can't take it for another value.
pub data SavedAir is Json {
  name: Text,
  k: DecimalFactor? = none,
  k_fraction: Fraction? = none,
  share: Percent = 100,
}

pub Air is StandIn {
  fn stand_in(self) -> SavedAir {
    match @k {
      :decimal(k) => SavedAir { name: @name, k, share: @share }
      :fraction(k_fraction) => SavedAir { name: @name, k_fraction, share: @share }
    }
  }

  fn from_stand_in(take saved: SavedAir) -> Air? {
    k: KFactor = match (saved.k, saved.k_fraction) {
      (some(factor), none) => :decimal(factor)
      (none, some(fraction)) => :fraction(fraction)
      else => return none
    }

    Air { name: saved.name, k, share: saved.share }
  }
}

// With no air condition at all, any link would pass.
pub data Link is Json {
  profile: Profile,
  frequency: Frequency,
  airs: List<Air>,
  a: Mast,
  b: Mast,
  allowances: Allowances = Allowances {},
} where 1 <= airs.size <= max_airs

pub table End | letter: Str {
  a           | "A"
  b           | "B"
}

// The heights of the two antennas.
pub data Pair is Json { a: Height, b: Height }

pub fn Pair.swapped(self) -> Pair { Pair { a: @b, b: @a } }

pub fn Pair.at(self, end: End) -> Height {
  if end == :a { @a } else { @b }
}

pub fn Link.mast(self, end: End) -> edit Mast {
  if end == :a { @a } else { @b }
}

// Where the link is judged: at each of the profile's points, and between those near a mast.
pub fn Link.places(self) -> List<Place> { places.along(@profile) }

// The ground that a mast stands on.
pub fn Link.foot(self, end: End) -> Point {
  if end == :a { @profile.first() } else { @profile.last() }
}

pub fn Link.swapped(self) -> Link {
  claim result.a == @b and result.b == @a and result.profile == @profile.reversed()
  claim result.frequency == @frequency and result.airs == @airs
  claim result.allowances == @allowances

  Link { ..copy self, profile: @profile.reversed(), a: copy @b, b: copy @a }
}

// The link as it's judged in one year, which is as if its service life ended then.
pub fn Link.in_year(self, year: Years) -> Link {
  Link { ..copy self, allowances: Allowances { ..@allowances, life: year } }
}

// The link on its survey as it stands.
pub fn Link.without_allowances(self) -> Link { Link { ..copy self, allowances: Allowances {} } }

pub fn Link.can_mount(self, pair: Pair) -> Bool { @a.is_free(pair.a) and @b.is_free(pair.b) }

pub fn Link.cost(self, pair: Pair) -> Int { pair.a * @a.price + pair.b * @b.price }

// These three do nothing if that would leave too many air conditions or none, or if there's none at
// that position.
pub fn Link.add_air(edit self, take air: Air) {
  claim self == Link { ..old self, airs: @airs }
  claim if old @airs.size < max_airs { @airs == old @airs + [air] } else { @airs == old @airs }

  if @airs.size < max_airs { @airs.push(air) }
}

pub fn Link.remove_air(edit self, index: Size) {
  spec before = old @airs
  claim self == Link { ..old self, airs: @airs }
  claim if before.size > 1 and index < before.size {
    @airs == before[..index] + before[index + 1..]
  } else {
    @airs == before
  }

  if @airs.size > 1 and index < @airs.size { _ = @airs.remove(index) }
}

pub fn Link.change_air(edit self, index: Size, take air: Air) {
  claim self == Link { ..old self, airs: @airs } and @airs.size == old @airs.size
  claim every i, before in old @airs {
    @airs[i] == if i == index { air } else { before }
  }

  if index < @airs.size { @airs[index] = air }
}

// Where the air condition at `index` is once the list has changed, or none if it has gone. It's
// only moved by others being added or removed, so it keeps its place in a list of the same size.
pub fn follow_air(index: Size, before: [Air], after: [Air]) -> Size? {
  require index < before.size
  claim if result is some(found) {
    found < after.size and (after.size == before.size or after[found] == before[index])
  }

  if after.size == before.size { return index }
  if index < after.size and after[..index + 1] == before[..index + 1] { return index }
  moved = index + after.size - before.size
  if moved >= 0 and after[moved..] == before[index..] { moved } else { none }
}
