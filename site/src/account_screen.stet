// A user's own account.
import editing { Draft }
import widgets/toasts
import ../../share/names { UserName }
import ../../src/account
import ../../src/keys
import ./keys_card { KeysCard }
import ./layout { Field, Shell }

view AccountScreen() at "/account" in Shell {
  live me = await Server.account.me()
  live own_keys = await Server.keys.mine()

  <title>"Your account · Reprieve"</title>
  <main class="flow narrow">
    <hgroup><h1>"Your account"</h1><p>{@me.role.title}</p></hgroup>
    <NameForm name={@me.name}/>
    <div class="card stack">
      <label>
        <input
          type="checkbox"
          role="switch"
          checked={@me.wants_mail}
          on.change={await Server.account.choose_mail(checked)}
        />
        "Email me about proposals"
      </label>
      <p class="muted">
        "You hear about those that you've made, seconded, blocked or repaired. Maintainers also hear of each new one, and leads of each repair of a test that's off."
      </p>
    </div>
    <PasswordForm/>
    <KeysCard own={@own_keys}/>
  </main>
}

view NameForm(name: UserName) {
  var draft = Draft.of(name)

  <form
    class="card"
    edits={edit @draft}
    key={1}
    on.submit={
      await Server.account.rename(form)
      toasts.show("Your name has been changed.", kind: :success)
    }
  >
    <Field label="Your name" value={edit @draft} required autocomplete="name"/>
    <footer><button>"Change name"</button></footer>
  </form>
}

view PasswordForm() {
  <form
    class="card"
    on.submit={
      await Server.account.change_password(form)
      form.reset()
      toasts.show("Your password has been changed.", kind: :success)
    }
  >
    <Field
      label="Current password"
      name="old_password"
      type="password"
      required
      autocomplete="current-password"
    />
    <Field
      label="New password"
      name="new_password"
      type="password"
      required
      autocomplete="new-password"
    />
    <footer><button>"Change password"</button></footer>
  </form>
}
