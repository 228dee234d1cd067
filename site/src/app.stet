// A planner for a microwave link, which checks that the whole beam clears the ground.
import icons { Icon }
import ./desk
import ./path_chart { PathChart }
import ./verdict { Verdict }

view Page() {
  <div class="page">
    <header class="masthead">
      <h1><Icon name={icons.radio_tower}/>"Radio Link Clearance"</h1>
    </header>
    <main>
      <section class="panel path" aria-label="The path">
        <Verdict/>
        <PathChart shown={desk.verdict}/>
      </section>
    </main>
  </div>
}
