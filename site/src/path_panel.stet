// The side view, with the verdict above it and the choice of air condition below.
import ./clearance { Reading }
import ./desk
import ./path_chart { PathChart }
import ./verdict { Verdict }
import ./wording

pub view PathPanel() {
  // While none is chosen, the picture follows the air condition that controls.
  var chosen_air: Size? = none

  live readings =
    List.filled_by(desk.link.airs.size, air => clearance.tightest(desk.link, desk.heights, air))
  live chosen: Reading? = @readings.first_where(reading => reading.air == @chosen_air)
  live shown = @chosen else desk.verdict

  <section class="panel path" aria-label="The path">
    <Verdict/>
    <PathChart shown={@shown}/>
    <div class="air-choices" role="group" aria-label="Air condition to draw">
      <button class="plain" aria-pressed={@chosen is none} on.click={@chosen_air = none}>
        <span>"Worst case"</span>
        <small>{wording.air_name(desk.link.airs[desk.verdict.air])}</small>
      </button>
      for reading in @readings key reading.air {
        <button
          class="plain air-{reading.air}"
          aria-pressed={@chosen == reading}
          on.click={@chosen_air = reading.air}
        >
          <span class="keyed">{wording.air_name(desk.link.airs[reading.air])}</span>
          <small class={if reading.passes() { "passes" } else { "fails" }}>
            {wording.margin(reading.margin)}
          </small>
        </button>
      }
    </div>
  </section>
}
