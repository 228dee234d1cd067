// The fields for the survey's error and the trees' growth.
import browser
import ./allowances { Allowances }
import ./desk
import ./figures

fn change(make_change: fn(edit Allowances)) {
  desk.change_link((edit link) => make_change(edit link.allowances))
}

pub view AllowancesPanel() {
  <section class="panel across" id="allowances" aria-label="Allowances">
    <hgroup>
      <h2>"Allowances"</h2>
      <p class="muted">
        "The error is how much higher the ground may really be, measured from the masts' feet. "
        "Trees grow by the same amount each year, until they reach the mature height."
      </p>
    </hgroup>
    <div class="fields">
      <label>
        "Survey error, m"
        <input
          inputmode="decimal"
          value={desk.link.allowances.error}
          on.mount={figures.explain(element, :error)}
          on.change={change((edit it) => it.error = value)}
        />
      </label>
      <label>
        "Tree growth, m a year"
        <input
          inputmode="decimal"
          value={desk.link.allowances.growth}
          on.mount={figures.explain(element, :growth)}
          on.change={change((edit it) => it.growth = value)}
        />
      </label>
      <label>
        "Mature height, m"
        <input
          inputmode="decimal"
          value={desk.link.allowances.mature}
          on.mount={figures.explain(element, :mature)}
          on.change={change((edit it) => it.mature = value)}
        />
      </label>
      <label>
        "Service life, years"
        <input
          inputmode="numeric"
          value={desk.link.allowances.life}
          on.mount={figures.explain(element, :life)}
          on.change={change((edit it) => it.life = value)}
        />
      </label>
    </div>
  </section>
}
