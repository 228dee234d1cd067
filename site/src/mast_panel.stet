// The fields for one mast.
import browser
import icons { Icon }
import widgets/toasts
import ./desk
import ./figures
import ./link { End }
import ./mast { Height, Mast, Span }
import ./wording

fn change_mast(end: End, make_change: fn(edit Mast)) {
  desk.change_link((edit link) => make_change(edit link.mast(end)))
}

fn place_antenna(end: End, height: Height) {
  top = desk.link.mast(end).height
  if height > top {
    toasts.show("Mast {end.letter} is {top} m tall, so its antenna is at the top.")
  }

  desk.change((edit plan) => plan.move_antenna(end, height))
}

pub view MastPanel(end: End) {
  live mast = desk.link.mast(end)

  <section class="panel" id="mast-{end.name}" aria-label="Mast {end.letter}">
    <h2>"Mast {end.letter}"</h2>
    <div class="fields">
      <label>
        "Site"
        <input
          name="site"
          maxlength="24"
          value={@mast.name}
          on.change={change_mast(end, (edit it) => it.name = value.trim())}
        />
      </label>
      <label>
        "Price a meter, $"
        <input
          name="price"
          inputmode="numeric"
          value={@mast.price}
          on.mount={figures.explain(element, :price)}
          on.change={change_mast(end, (edit it) => it.price = value)}
        />
      </label>
      <label>
        "Antenna height, m"
        <input
          name="antenna"
          inputmode="numeric"
          value={desk.heights.at(end)}
          on.mount={figures.explain(element, :height)}
          on.change={place_antenna(end, value)}
        />
      </label>
      <label>
        "Mast height, m"
        <input
          name="height"
          inputmode="numeric"
          value={@mast.height}
          on.mount={figures.explain(element, :height)}
          on.change={change_mast(end, (edit it) => it.height = value)}
        />
      </label>
    </div>
    <h3>"Taken by other equipment"</h3>
    <ul class="spans" tabindex="-1">
      for i, span in @mast.taken key i {
        <li>
          {wording.span(span)}
          <button
            class="ghost icon small"
            aria-label="Free {wording.span(span)} on mast {end.letter}"
            on.click={change_mast(end, (edit it) => it.taken.retain(other => other != span))}
          >
            <Icon name={icons.x}/>
          </button>
        </li>
      }
      if @mast.taken.is_empty() { <li class="none">"Nothing. The whole mast is free."</li> }
    </ul>
    <TakenForm end={end}/>
  </section>
}

view TakenForm(end: End) {
  var from: Height? = none
  var to: Height? = none
  var problem = ""

  // One height alone marks a single position, and two may come in either order.
  fn submit() {
    given = [@from, @to].filter_map(height => height)
    top = desk.link.mast(end).height
    (some(low), some(high)) = (given.min(), given.max()) else {
      @problem = "Enter the heights that are taken."
      return
    }

    if low > top {
      @problem = "This mast is only {top} m tall."
      return
    }

    change_mast(end, (edit it) => it.mark_taken(Span { from: low, to: high }))
    (@from, @to, @problem) = (none, none, "")
  }

  <form class="inline-form" on.submit={submit()} on.input={@problem = ""}>
    <label>
      "From, m"
      <input
        name="from"
        inputmode="numeric"
        value={edit @from}
        on.mount={figures.explain(element, :height)}
      />
    </label>
    <label>
      "To, m"
      <input
        name="to"
        inputmode="numeric"
        value={edit @to}
        on.mount={figures.explain(element, :height)}
      />
    </label>
    <button>"Mark taken"</button>
    if not @problem.is_empty() { <p class="danger" role="alert">{@problem}</p> }
  </form>
}
