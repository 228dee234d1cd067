// Opens and downloads plans and surveys.
import browser
import json
import widgets/toasts
import ./desk
import ./plan { Plan }
import ./survey { Unreadable }

// This has room for a plan with a point at every meter, and keeps a wrong file from being read in.
const max_bytes = 16_000_000

pub action open(file: File) {
  queue if running

  name = Files.name(file)
  if Files.size(file) > max_bytes { return refuse(name, "it's too large") }
  text = (await Files.read_text(file)) else return refuse(name, "it isn't UTF-8 text")
  passed_over = take_in(text) catch problem { return refuse(name, problem.reason) }
  if passed_over.is_empty() { return toasts.show("Opened {name}.", kind: :success) }

  // The verdict may be wrong without those columns, so this stays until it's dismissed.
  toasts.show(
    "Opened {name}, but passed over {passed_over.join(", ")}. Only ground_m and trees_m count as obstacles.",
    kind: :warning,
    duration: 0s,
  )
}

// A plan replaces everything, while a survey replaces just the ground. Returns the columns that
// weren't read.
fn take_in(text: Str) -> List<Text> {
  if text.trim().starts_with("\{") {
    // A misspelled field would otherwise get its default, such as no trees or nothing taken.
    opened = json.decode_strict<Plan>(text) catch _ {
      fail Unreadable { reason: "it isn't a plan from this page" }
    }

    desk.replace_plan((edit plan) => plan = opened)
    []
  } else {
    found = survey.read(text)
    desk.replace_plan((edit plan) => plan.change_link((edit link) => link.profile = found.profile))
    found.passed_over
  }
}

fn refuse(name: Str, reason: Str) {
  toasts.show("Couldn't open {name}: {reason}.", kind: :error, duration: 15s)
}

pub fn download_plan() {
  Files.download(File([json.encode(desk.settled)], "radio-link.json"))
}

// Excel needs the byte-order mark to read names as UTF-8.
pub fn download_survey() {
  Files.download(File(["\u{feff}{survey.write(desk.settled)}"], "radio-link.csv"))
}
