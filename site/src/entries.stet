// Entries that have been typed, and that the plan doesn't have yet.
import browser
import widgets/toasts

// Takes the focus from a field, which then keeps its entry or says why it can't.
pub action leave_field() {
  overlap if running

  input = document.active_element?.as<HTMLInputElement>() else return
  input.blur()

  // Stet only reads the entry once this handler is over, which is too late for its notice of a
  // refusal. Leaving the field again brings that.
  await next_draw()
  if input.validation_message.is_empty() { return }
  input.focus(prevent_scroll: true)
  input.blur()
}

// The fields themselves are read, since a var doesn't hold a figure that its field refuses.
pub fn are_waiting_in(form: HTMLElement) -> Bool {
  form.query_selector_all("input").any(input => not input.value.is_blank())
}

// The verdict may be wrong without the entry, and its sheet may be closing, so it takes a toast.
pub fn warn_of_loss(words: Str) { toasts.show(words, kind: :error, duration: 15s) }
