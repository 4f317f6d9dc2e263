// Ctrl+Z and Ctrl+Shift+Z. The browser never gets them, since it keeps one history of typing for
// the whole page, and would take back some that has already counted, even in another field.
//
// A field's `data-counted` is what it shows when it has no unfinished typing. The views in
// views/fields.stet set that, and any other field counts as starting blank. The keys only reach the
// plan from a dialog that says `data-undoes`.
import browser
import widgets/shortcuts
import ./saved

// The typing that Ctrl+Z has just taken out of the field that has the focus.
var taken_back: Text? = none

// This listens on the document, since a view's handler doesn't hear the keys in a dialog.
pub fn listen() {
  document.on_keydown(event => hear(event), capture: true)
  document.on_input(event => if event.is_trusted { @taken_back = none })
  document.on_focusout(_ => @taken_back = none)
}

fn hear(event: KeyboardEvent) {
  keys = shortcuts.keys_of(KeyEvent {
    key: event.key,
    code: event.code,
    shift: event.shift_key,
    ctrl: event.ctrl_key,
    alt: event.alt_key,
    meta: event.meta_key,
  })

  if event.is_composing or keys is not some("mod+z" | "mod+shift+z") { return }
  event.prevent_default()
  step(
    event.shift_key,
    if event.in_text_field { event.target?.as<HTMLInputElement>() } else { none },
  )
}

action step(is_redo: Bool, focused: HTMLInputElement?) {
  queue if running

  if focused is some(field) {
    if has_typing(field) {
      if is_redo { return }
      @taken_back = field.value
      return await enter(field, counted(field))
    }

    if is_redo and @taken_back.take() is some(typing) { return await enter(field, typing) }
  }

  if document.query_selector("dialog[open]:not([data-undoes])") is not none { return }
  if focused is some(field) {
    // Until a field has been left, it may hold back the value that this step gives it.
    field.blur()
    field.focus()
    await next_draw()
  }

  if is_redo { saved.redo_change() } else { saved.undo_change() }
}

fn counted(field: HTMLInputElement) -> Text { field.get_attribute("data-counted") else "" }

// Half a date has no value, and "03" stays in a field once it has counted as 3.
fn has_typing(field: HTMLInputElement) -> Bool {
  if field.type == "number" { return field.value.to_float() != counted(field).to_float() }
  field.value != counted(field) or field.validity.bad_input
}

// A field's var only follows an input event. Stet counts sending any event as browser.Navigation.
fn enter(field: HTMLInputElement, text: Str) {
  field.value = text
  _ = await field.dispatch_event(Event("input", bubbles: true))
}
