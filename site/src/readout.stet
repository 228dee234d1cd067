// The figures behind the margin at one place.
import ./clearance
import ./desk
import ./keys
import ./link { Air }
import ./physics { Meters }
import ./wording

// `index` is the place's position in `desk.places`. `on.point` gives the distance that the keys
// have moved to, as pointing at the picture would, and none when the focus leaves.
pub view Readout(index: Size, air: Air, on.point: Meters?) {
  fn press(event: KeyEvent) {
    places = desk.places
    wanted = keys.slide(event, index, 0, places.size - 1) else return
    on.point(places[wanted].at.units)
  }

  place = desk.places[index]
  (from_a, from_b) = clearance.distances(desk.link, place)
  margin = clearance.margin(desk.link, desk.heights, place, air)

  <dl class="readout">
    <div>
      <dt>"Point"</dt>
      <dd>
        <span
          role="slider"
          tabindex="0"
          aria-label="Point to read out"
          aria-valuemin="0"
          aria-valuemax={desk.places.size - 1}
          aria-valuenow={index}
          aria-valuetext="{wording.kilometers(place.at)}, {wording.margin(margin)}"
          data-tip="The arrow keys move along the path"
          on.keydown={press(event)}
          on.blur={on.point(none)}
        >
          {wording.kilometers(place.at)}
        </span>
      </dd>
    </div>
    <div>
      <dt>"Sight line"</dt>
      <dd>{wording.meters(clearance.beam_level(desk.link, desk.heights, place))}</dd>
    </div>
    <div><dt>"− Ground"</dt><dd>"{place.ground} m"</dd></div>
    <div><dt>"− Trees"</dt><dd>"{place.trees} m"</dd></div>
    <div>
      <dt>"− Allowance"</dt><dd>{wording.meters(clearance.allowance(desk.link, place))}</dd>
    </div>
    <div>
      <dt>"− Earth bulge"</dt><dd>{wording.meters(physics.bulge(from_a, from_b, air.k))}</dd>
    </div>
    <div>
      <dt>
        if air.share == 100 { "− Zone radius" } else { "− {air.share}% of zone" }
      </dt>
      <dd>{wording.meters(clearance.room_needed(desk.link, place, air))}</dd>
    </div>
    <div class={if margin >= 0 { "passes" } else { "fails" }}>
      <dt>"= Margin"</dt><dd>{wording.margin(margin)}</dd>
    </div>
  </dl>
}
