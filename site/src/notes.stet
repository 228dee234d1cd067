// The notes at the foot of the page, which say how a link is judged.
import ./profile
import ./survey

pub view Notes() {
  <footer>
    <section>
      <h2>"Why a line of sight isn't enough"</h2>
      <p>
        "A beam needs an oval of free space around it, called the first Fresnel zone. The oval is "
        "wider on a long path and at a low frequency. Whatever reaches into it is drawn in red. "
        "The allowance is hatched, on top of today's ground and trees."
      </p>
    </section>
    <section>
      <h2>"What the air does"</h2>
      <p>
        "Air bends the beam, and the weather changes by how much. A link passes only if every "
        "point clears in every air condition. The dashed lines are the oval's lower edge in the "
        "conditions that aren't drawn in full."
      </p>
    </section>
    <section>
      <h2>"Your own survey"</h2>
      <p>
        "Open or drop a CSV file of up to {survey.max_rows.with_commas()} points, with the columns "
        <code>"distance_km"</code> " and " <code>"ground_m"</code> ", and if you like "
        <code>"trees_m"</code> " and " <code>"name"</code> ". Gaps are filled in, so that at least "
        "{profile.least_steps + 1} points are checked, and more closely near the masts."
      </p>
    </section>
  </footer>
}
