// The side view, with the verdict and the tools above it, and its figures below.
import icons { Icon }
import ./clearance { Reading }
import ./desk
import ./grip { Tool }
import ./path_chart { PathChart }
import ./physics { Meters }
import ./points_sheet { PointsSheet }
import ./readout { Readout }
import ./verdict { Verdict }
import ./wording

pub view PathPanel() {
  var tool = Tool.inspect
  var pointed: Meters? = none

  live readings =
    List.filled_by(desk.link.airs.size, air => clearance.tightest(desk.link, desk.heights, air))
  live chosen: Reading? = @readings.first_where(reading => reading.air == desk.chosen_air)
  live shown = @chosen else desk.verdict
  live read_place = @pointed.map(at => desk.nearest_place(at)) else @shown.place

  <section class="panel path" aria-label="The path">
    <Verdict/>
    <ToolChoices tool={edit @tool}/>
    <PathChart shown={@shown} tool={@tool} pointed={edit @pointed}/>
    <Readout index={@read_place} air={desk.link.airs[@shown.air]} on.point={@pointed = value}/>
    <div class="air-choices" role="group" aria-label="Air condition to draw">
      <button class="plain" aria-pressed={@chosen is none} on.click={desk.choose_air(none)}>
        <span>"Worst case"</span>
        <small>{wording.air_name(desk.link.airs[desk.verdict.air])}</small>
      </button>
      for reading in @readings key reading.air {
        <button
          class="plain air-{reading.air}"
          aria-pressed={@chosen == reading}
          on.click={desk.choose_air(reading.air)}
        >
          <span class="keyed">{wording.air_name(desk.link.airs[reading.air])}</span>
          <small class={if reading.passes() { "passes" } else { "fails" }}>
            {wording.margin(reading.margin)}
          </small>
        </button>
      }
    </div>
  </section>
}

view ToolChoices(edit tool: Tool) {
  var shows_points = false

  <div class="tools">
    <div class="segmented" role="group" aria-label="Tool">
      for choice in Tool.all {
        <button class="small" aria-pressed={@tool == choice} on.click={@tool = choice}>
          match choice {
            :inspect => <Icon name={icons.mouse_pointer_2}/>
            :hills => <Icon name={icons.mountain}/>
            :ground => <Icon name={icons.pencil}/>
            :trees => <Icon name={icons.trees}/>
          }
          {choice.label}
        </button>
      }
    </div>
    <p>{@tool.hint}</p>
    <button class="ghost small" on.click={@shows_points = true}>
      <Icon name={icons.table_2}/>"Points"
    </button>
    if @shows_points { <PointsSheet on.close={@shows_points = false}/> }
  </div>
}
