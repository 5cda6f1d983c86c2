// Where someone makes and revokes the keys that their scripts read /off.txt with.
import locale
import extra/code_view
import widgets/dialog
import ../../src/keys { Key }
import ./layout { Field }

data Secret { name: Text, text: Text }

pub view KeysCard(own: List<Key>) {
  var latest: Secret? = none

  fn make(name: keys.KeyName) {
    @latest = Secret { name, text: await Server.keys.make(name) }
  }

  <div class="card stack keys" id="keys">
    <h2>"Keys for CI"</h2>
    <p class="muted">
      "A key lets a script read the list of the tests that are off, and nothing else. A new password ends all of your keys."
    </p>
    if not own.is_empty() {
      <ul class="list">
        for item in own { <KeyRow item={item} on.revoke={@latest = none}/> }
      </ul>
    }
    if @latest is some(secret) {
      <p class="alert warning">"Copy this key now. It won't be shown again."</p>
      <code_view.Code text={secret.text} title={secret.name} line_numbers={false} wrap={true}/>
    }
    <form
      on.submit={
        await make(form)
        form.reset()
      }
    >
      <Field label="What a new key is for" name="name" placeholder="Nightly build" required/>
      <footer><button>"Make a key"</button></footer>
    </form>
  </div>
}

view KeyRow(item: Key, on.revoke) {
  <li>
    <div class="prose">{item.name}<small>"Made on {locale.moment_date(item.made_at)}"</small></div>
    <button
      aria-label="Revoke {item.name}"
      on.click={
        if await dialog.confirm(
          "Revoke {item.name}?",
          detail: "A script that uses this key will no longer get the list.",
          accept: "Revoke this key",
          is_destructive: true,
        ) {
          await Server.keys.revoke(item.id)
          await on.revoke()
        }
      }
    >
      "Revoke"
    </button>
  </li>
}
