// A planner for a microwave link, which checks that the whole beam clears the ground.
import icons { Icon }
import uploads
import widgets/toasts
import widgets/tooltips
import ./advice { Advice }
import ./files
import ./keys
import ./mast_panel { MastPanel }
import ./notes { Notes }
import ./path_panel { PathPanel }
import ./radio_panel { RadioPanel }
import ./toolbar { Toolbar }

view Page() {
  <div class="page" on.keydown={keys.press(event)}>
    <header class="masthead">
      <h1><Icon name={icons.radio_tower}/>"Radio Link Clearance"</h1>
      <Toolbar/>
    </header>
    <uploads.DropZone class="drop" on.files={for file in value { files.open(file) }}>
      <main>
        <PathPanel/>
        <Advice/>
        <div class="settings across">
          <MastPanel end={:a}/>
          <RadioPanel/>
          <MastPanel end={:b}/>
        </div>
      </main>
    </uploads.DropZone>
    <Notes/>
    <toasts.ToastList/>
    <tooltips.Tooltips/>
  </div>
}
