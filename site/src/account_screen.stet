// A user's own account.
import ../../src/account
import ./layout { Field, Heading }
import ./shell { Shell }

view AccountScreen() at "/account" in Shell {
  live me = await Server.account.me()
  var is_changed = false

  <Heading title="Your account" about={@me.name}/>
  if @me.place is :working(_) { <MailSwitch is_on={@me.wants_mail}/> }
  <form
    class="card short-form"
    on.submit={
      @is_changed = false
      await Server.account.change_password(form)
      form.reset()
      @is_changed = true
    }
  >
    <Field
      label="Current password"
      name="old_password"
      type="password"
      required
      autocomplete="current-password"
    />
    <Field
      label="New password"
      name="new_password"
      type="password"
      required
      autocomplete="new-password"
    />
    <button class="primary">"Change password"</button>
    <p role="status">
      if @is_changed { "Your password has been changed." }
    </p>
  </form>
}

view MailSwitch(is_on: Bool) {
  live shown = Server.account.set_wants_mail.pending.last()?.args.wants_mail else is_on

  <div class="card short-form">
    <label>
      <input
        type="checkbox"
        role="switch"
        checked={@shown}
        on.change={Server.account.set_wants_mail(checked)}
      />
      "Email me about needs we can help with, offers and loans"
    </label>
  </div>
}
