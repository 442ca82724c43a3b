// The quantity that a form suggests, which follows others' changes only until the person begins.

// What was suggested when the person began, and what they've typed in its place, if anything.
data Begun { suggested: Text, typed: Text? }

// Someone else's change can take a begun form off the screen and bring it back, as when a request
// is filled and opens again. Its quantity waits here meanwhile, by the form's name.
var set_aside = Map<Text, Begun>()

// A form gives `field_default` to its quantity's field, and calls `enter`, `begin` and `finish`.
pub helper suggestion(form_name: Text, latest: Text) {
  // These two are a Begun, once `suggested_at_start` is set. They're kept apart, since Stet doesn't
  // put typing back after a reload if its handler has changed a record.
  var suggested_at_start = @set_aside.get(form_name)?.suggested
  var typed = @set_aside.get(form_name)?.typed

  // Nor does it if the field's default has followed the typing. So that only has what was typed
  // before the form last left the screen.
  var brought_back = @typed

  pub live suggested: Text = @suggested_at_start else latest
  pub live field_default: Text = @brought_back else @suggested

  // For typing in any of the form's fields.
  pub fn begin() { @suggested_at_start = @suggested }

  // For typing in the quantity's own, which begins the form too.
  pub fn enter(text: Str) {
    begin()
    @typed = text
  }

  // For when the form has done its job, so that the next one starts afresh.
  pub fn finish() {
    @suggested_at_start = none
    @typed = none
    @brought_back = none
  }

  task set_aside_at_exit {
    on_exit(() => {
      if @suggested_at_start is some(text) {
        @set_aside[form_name] = Begun { suggested: text, typed: @typed }
      } else {
        _ = @set_aside.swap_remove(form_name)
      }
    })

    await until false
  }
}
