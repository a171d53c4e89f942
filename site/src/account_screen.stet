// A user's own account.
import ../../src/account
import ../../src/deal_mail
import ./layout { Field, Layout }

view AccountScreen() at "/account" in Layout {
  live is_staff = await Server.account.is_staff()
  live is_mail_on = await Server.deal_mail.is_on()
  var is_changed = false

  <title>"Your account"</title>
  <main class="flow narrow">
    <header>
      <h1>"Your account"</h1>
      if @is_staff {
        <a class="button" href="/people">"People"</a>
        <a class="button" href="/taken-down">"Taken down"</a>
      }
    </header>
    <label>
      <input
        type="checkbox"
        role="switch"
        checked={@is_mail_on}
        on.change={await Server.deal_mail.set_on(checked)}
      />
      "Email me about my deals"
    </label>
    <form
      class="card"
      on.submit={
        @is_changed = false
        await Server.account.change_password(form)
        form.reset()
        @is_changed = true
      }
    >
      <Field
        label="Current password"
        name="old_password"
        type="password"
        required
        autocomplete="current-password"
      />
      <Field
        label="New password"
        name="new_password"
        type="password"
        required
        autocomplete="new-password"
      />
      <button class="primary">"Change password"</button>
      <p role="status">
        if @is_changed { "Your password has been changed." }
      </p>
    </form>
  </main>
}
