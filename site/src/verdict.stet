// The answer at the top of the page: whether the link passes, and what controls it.
import icons { Icon }
import ./allowances { max_years }
import ./desk
import ./lifetime
import ./link { End }
import ./wording

pub view Verdict() {
  live passes = desk.verdict.passes()
  live place = desk.places[desk.verdict.place]
  live air = desk.link.airs[desk.verdict.air]

  <div class="verdict" class.passes={@passes} role="status">
    <span class="seal">
      <Icon name={if @passes { icons.check } else { icons.x }}/>
    </span>
    <div class="words">
      <h2>{wording.verdict(desk.verdict)}</h2>
      <div class="clashes">
        for end in End.all {
          if desk.link.mast(end).is_free(desk.heights.at(end)) { continue }
          <span class="badge warning">"{end.letter} {desk.heights.at(end)} m is taken"</span>
        }
      </div>
      <p class="obstacle">
        "Controlling obstacle: "
        <strong>"{wording.obstacle(desk.link.profile, @place)}"</strong>
        " "
        <span>"at {wording.kilometers(@place.at)}, in {wording.air(@air)}."</span>
      </p>
      <div class="outlook">
        <p class="allowed">{wording.allowed(desk.link.allowances)}</p>
        if desk.link.allowances.growth > 0 { <Lifetime/> }
      </div>
      if wording.lowered_shares(desk.link.airs) is some(caveat) { <p class="shares">{caveat}</p> }
    </div>
  </div>
}

view Lifetime() {
  live failure = lifetime.first_failure(desk.link, desk.heights)

  <p class="lifetime">
    if @failure is some(first) {
      place = desk.places[first.obstacle.place]
      <strong>"{wording.first_failure(first.year)}: "</strong>
      "{wording.obstacle(desk.link.profile, place)} at {wording.kilometers(place.at)}."
    } else {
      <strong>"These heights last {max_years} years or more."</strong>
    }
  </p>
}
