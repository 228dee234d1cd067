// A planner for a microwave link, which checks that the whole beam clears the ground.
import icons { Icon }
import uploads
import widgets/toasts
import widgets/tooltips
import ./advice { Advice }
import ./allowances_panel { AllowancesPanel }
import ./files
import ./keys
import ./mast_panel { MastPanel }
import ./notes { Notes }
import ./path_panel { PathPanel }
import ./radio_panel { RadioPanel }
import ./shelf
import ./toolbar { Toolbar }

view Page() {
  <div on.keydown={keys.press(event)}>
    // This fills the window, since the browser would open a file that missed it in place of the
    // page.
    <uploads.DropZone class="drop" on.files={for file in value { files.open(file) }}>
      <div class="page">
        <header class="masthead">
          <h1><Icon name={icons.radio_tower}/>"Radio Link Clearance"</h1>
          <Toolbar/>
        </header>
        <main>
          if shelf.is_unreadable {
            <p class="panel across danger" role="alert">
              "The plan that's kept in this browser can't be read, so this is an example. "
              "Your next change will replace it."
            </p>
          }
          <PathPanel/>
          <Advice/>
          <AllowancesPanel/>
          <div class="settings across">
            <MastPanel end={:a}/>
            <RadioPanel/>
            <MastPanel end={:b}/>
          </div>
        </main>
        <Notes/>
      </div>
      <toasts.ToastList/>
      <tooltips.Tooltips/>
    </uploads.DropZone>
  </div>
}
