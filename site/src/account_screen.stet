// A user's own account.
import editing { Draft }
import widgets/toasts
import ../../src/account { Profile }
import ./layout { Field }
import ./shell { Shell }

view AccountScreen() at "/account" in Shell {
  live me = await Server.account.me()

  <title>"Your account"</title>
  <h1>"Your account"</h1>
  <div class="columns">
    <ProfileForm profile={@me.profile}/>
    <PasswordForm/>
  </div>
}

view ProfileForm(profile: Profile) {
  var draft = Draft.of(profile)

  <form
    class="card"
    edits={edit @draft}
    key={1}
    on.submit={
      await Server.account.update_profile(form)
      toasts.show("Your details are saved.", kind: :success)
    }
  >
    <h2>"Your details"</h2>
    <Field label="Name" value={edit @draft.name} required autocomplete="name"/>
    <Field label="Mobile" type="tel" value={edit @draft.phone} autocomplete="tel"/>
    <small class="muted">
      "Colleagues see these with each of your handovers, in case one of you is late."
    </small>
    <footer><button class="primary">"Save details"</button></footer>
  </form>
}

view PasswordForm() {
  <form
    class="card"
    on.submit={
      await Server.account.change_password(form)
      form.reset()
      toasts.show("Your password has been changed.", kind: :success)
    }
  >
    <h2>"Password"</h2>
    <Field
      label="Current password"
      name="old_password"
      type="password"
      required
      autocomplete="current-password"
    />
    <Field
      label="New password"
      name="new_password"
      type="password"
      required
      autocomplete="new-password"
    />
    <footer><button>"Change password"</button></footer>
  </form>
}
