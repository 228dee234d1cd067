// Entries that have been typed, and that the plan doesn't have yet.
import browser
import widgets/toasts

// The fields themselves are read, since a var doesn't hold a figure that its field refuses.
pub fn are_waiting_in(form: HTMLElement) -> Bool {
  form.query_selector_all("input").any(input => not input.value.is_blank())
}

// The verdict may be wrong without the entry, and its sheet may be closing, so it takes a toast.
pub fn warn_of_loss(words: Str) { toasts.show(words, kind: :error, duration: 15s) }
