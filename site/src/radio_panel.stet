// The fields for the frequency, the path's length and the air conditions.
import browser
import icons { Icon }
import widgets/menus
import ./desk
import ./figures
import ./k_field { KField }
import ./link { Air, max_airs }
import ./profile { PathLength }
import ./profile_edits
import ./wording

const presets: List<Air> = [
  Air { name: "Standard", k: :decimal(1.33) },
  Air { name: "Unbent", k: :decimal(1) },
  Air { name: "Sub-refractive", k: :decimal(0.67) },
  Air { name: "Ground fog", k: :decimal(0.5) },
  Air { name: "Super-refractive", k: :decimal(3) },
]

fn stretch_to(length: PathLength) {
  desk.change_link((edit link) => link.profile = profile_edits.stretched(link.profile, length))
}

pub view RadioPanel() {
  <section class="panel" id="radio" aria-label="Radio and air">
    <h2>"Radio and air"</h2>
    <div class="fields">
      <label>
        "Frequency, GHz"
        <input
          inputmode="decimal"
          value={desk.link.frequency}
          on.mount={figures.explain(element, :frequency)}
          on.change={desk.change_link((edit link) => link.frequency = value)}
        />
      </label>
      <label>
        "Path length, km"
        <input
          inputmode="decimal"
          value={desk.link.profile.length}
          on.mount={figures.explain(element, :length)}
          on.change={stretch_to(value)}
        />
      </label>
    </div>
    <div class="airs" tabindex="-1">
      <div class="headings" aria-hidden="true">
        <span>"Air condition"</span><span>"k factor"</span><span>"Zone, %"</span>
      </div>
      for index, air in desk.link.airs key index { <AirFields index={index} air={air}/> }
    </div>
    <menus.Menu disabled={desk.link.airs.size == max_airs}>
      view label() { <Icon name={icons.plus}/>"Add an air condition" }
      for preset in presets key preset.name {
        <menus.MenuItem on.click={desk.change_link((edit link) => link.add_air(preset))}>
          {wording.air(preset)}
        </menus.MenuItem>
      }
    </menus.Menu>
    <p class="muted hint">
      "The lower k is, the more the beam sags toward the ground. Zone is how much of the Fresnel "
      "zone's radius has to stay clear, and 100% is the beam's full width."
    </p>
  </section>
}

view AirFields(index: Size, air: Air) {
  fn change(make_change: fn(edit Air)) {
    var changed = copy air
    make_change(edit changed)
    desk.change_link((edit link) => link.change_air(index, changed))
  }

  <div class="air air-{index}">
    <input
      aria-label="Name of air {index + 1}"
      maxlength="24"
      value={air.name}
      on.change={change((edit it) => it.name = value.trim())}
    />
    <KField
      label="k factor of air {index + 1}"
      k={air.k}
      on.enter={change((edit it) => it.k = value)}
    />
    <input
      aria-label="Zone to clear in air {index + 1}"
      inputmode="numeric"
      value={air.share}
      on.mount={figures.explain(element, :share)}
      on.change={change((edit it) => it.share = value)}
    />
    <button
      class="ghost icon small"
      aria-label="Remove air {index + 1}"
      disabled={desk.link.airs.size == 1}
      on.click={desk.remove_air(index)}
    >
      <Icon name={icons.x}/>
    </button>
  </div>
}
