// Opens and downloads plans and surveys.
import browser
import json
import widgets/toasts
import ./desk
import ./plan { Plan }
import ./survey { Unreadable }

// This is several times the size of the largest survey, and keeps a wrong file from being read in.
const max_bytes = 4_000_000

pub action open(file: File) {
  queue if running

  name = Files.name(file)
  if Files.size(file) > max_bytes { return refuse(name, "it's too large") }
  text = (await Files.read_text(file)) else return refuse(name, "it isn't UTF-8 text")
  take_in(text) catch problem { return refuse(name, problem.reason) }
  toasts.show("Opened {name}.", kind: :success)
}

// A plan replaces everything, while a survey replaces just the ground.
fn take_in(text: Str) {
  if text.trim().starts_with("\{") {
    opened = json.try_decode<Plan>(text)
      else fail Unreadable { reason: "it isn't a plan from this page" }
    desk.change((edit plan) => plan = opened)
  } else {
    ground = survey.read(text)
    desk.change_link((edit link) => link.profile = ground)
  }
}

fn refuse(name: Str, reason: Str) {
  toasts.show("Couldn't open {name}: {reason}.", kind: :error, duration: 15s)
}

pub fn download_plan() {
  Files.download(File([json.encode(desk.settled)], "radio-link.json"))
}

// Excel needs the byte-order mark to read names as UTF-8.
pub fn download_survey() {
  Files.download(File(["\u{feff}{survey.write(desk.settled)}"], "radio-link.csv"))
}
