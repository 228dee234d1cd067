// The figures behind the margin at one point.
import ./clearance
import ./desk
import ./link { Air }
import ./physics
import ./profile { Point }
import ./wording

pub view Readout(point: Point, air: Air) {
  (from_a, from_b) = clearance.distances(desk.link, point)
  margin = clearance.margin(desk.link, desk.heights, point, air)

  <dl class="readout">
    <div><dt>"Point"</dt><dd>{wording.kilometers(point.at)}</dd></div>
    <div>
      <dt>"Sight line"</dt>
      <dd>{wording.meters(clearance.beam_level(desk.link, desk.heights, point))}</dd>
    </div>
    <div><dt>"− Ground"</dt><dd>"{point.ground} m"</dd></div>
    <div><dt>"− Trees"</dt><dd>"{point.trees} m"</dd></div>
    <div>
      <dt>"− Earth bulge"</dt><dd>{wording.meters(physics.bulge(from_a, from_b, air.k))}</dd>
    </div>
    <div>
      <dt>if air.share == 100 { "− Zone radius" } else { "− {air.share}% of zone" }</dt>
      <dd>{wording.meters(clearance.room_needed(desk.link, point, air))}</dd>
    </div>
    <div class={if margin >= 0 { "passes" } else { "fails" }}>
      <dt>"= Margin"</dt><dd>{wording.margin(margin)}</dd>
    </div>
  </dl>
}
