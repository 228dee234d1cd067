// The panel that plots the trade between the heights, and recommends a pair.
import icons { Icon }
import ./clearance
import ./desk
import ./link { Link, Pair }
import ./trade
import ./trade_chart { TradeChart }
import ./wording

pub view Advice() {
  <section class="panel" aria-label="Height trade">
    <hgroup>
      <h2>"Height trade"</h2>
      <p>"Every pair in the green passes. Drag to try one."</p>
    </hgroup>
    <TradeChart/>
    <ul class="legend">
      <li class="yours" class.passes={desk.verdict.passes()}>"Yours"</li>
      <li class="star">"Cheapest"</li>
      <li class="dashed">"Same cost"</li>
      <li class="hatched">"Taken"</li>
      if desk.link.allowances.are_in_use() {
        <li class="shaded">"Passes only without allowances"</li>
      }
    </ul>
    <div class="recommendation">
      if desk.cheapest is some(best) {
        <Recommendation best={best}/>
      } else {
        <h3>"No pair passes"</h3>
        <p class="why-not">{why_not(desk.link)}</p>
      }
      if desk.link.allowances.are_in_use() {
        <WithoutAllowances/>
      } else {
        <p class="hint">"To plan for survey error or tree growth, enter them under Allowances."</p>
      }
    </div>
    <p class="own-cost">
      "Yours: {wording.pair(desk.heights)}, for {wording.dollars(desk.link.cost(desk.heights))}"
    </p>
  </section>
}

view Recommendation(best: Pair) {
  <h3>"Cheapest pair that passes"</h3>
  <p class="best">
    <strong>{wording.pair(best)}</strong>
    " "
    <span>{wording.dollars(desk.link.cost(best))}</span>
  </p>
  <button
    class="primary"
    aria-disabled={desk.heights == best}
    on.click={desk.change((edit plan) => plan.move_to_cheapest())}
  >
    if desk.heights == best {
      <Icon name={icons.check}/>"These are your heights"
    } else {
      "Use these heights"
    }
  </button>
}

view WithoutAllowances() {
  live cheapest = trade.cheapest(desk.link.without_allowances())

  <p class="without">
    "Without allowances: "
    if @cheapest is some(best) {
      <strong>"{wording.pair(best)}, for {wording.dollars(desk.link.cost(best))}"</strong>
    } else {
      <strong>"no pair passes either"</strong>
    }
  </p>
}

fn why_not(link: Link) -> Text {
  at_the_top = clearance.controlling(link, Pair { a: link.a.height, b: link.b.height })
  if at_the_top.passes() {
    return "Each pair that would clear needs a position that's taken."
  }

  "Even from the tops of both masts, the beam is {wording.margin(at_the_top.margin)}. Try taller masts or a higher frequency."
}
