// The quantity that a form suggests, which follows others' changes only until the person begins.

data Begun { suggested: Text, typed: Text? }

// Someone else's change can take a begun form off the screen and bring it back, as when a request
// is filled and opens again. Its quantity waits here meanwhile, by the form's name.
var set_aside = Map<Text, Begun>()

pub helper suggestion(form_name: Text, latest: Text) {
  var earlier = @set_aside.get(form_name)
  var held = @earlier?.suggested
  var typed = @earlier?.typed

  // What was suggested when the person began, or else the latest.
  pub live suggested: Text = @held else latest

  // The field's default. If it followed the typing, Stet couldn't put that back after a reload.
  pub live initial: Text = @earlier?.typed else @suggested

  // For typing in any of the form's fields.
  pub fn hold() { @held = @suggested }

  // For typing in the quantity's own.
  pub fn enter(text: Str) {
    hold()
    @typed = text
  }

  // For when the form has done its job, so that the next one starts afresh.
  pub fn finish() {
    @earlier = none
    @held = none
    @typed = none
  }

  task set_aside_at_exit {
    on_exit(() => {
      if @held is some(text) {
        @set_aside[form_name] = Begun { suggested: text, typed: @typed }
      } else {
        _ = @set_aside.swap_remove(form_name)
      }
    })

    await until false
  }
}
