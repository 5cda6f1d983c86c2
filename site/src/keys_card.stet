// Where someone makes and revokes the keys that their scripts read /off.txt with.
import locale
import extra/code_view
import widgets/dialog
import ../../src/keys { Key }
import ./layout { Field }

// A secret comes without its key's id. So that's looked for in the list, among the keys that
// weren't there before.
data Secret { name: Text, text: Text, older_ids: List<Text>, key_id: Text? = none }

pub view KeysCard(own: List<Key>) {
  var latest: Secret? = none

  fn make(name: keys.KeyName) {
    older_ids = own.map(it => it.id)
    @latest = Secret { name, text: await Server.keys.make(name), older_ids }
  }

  task find_key {
    restart on own, @latest?.text

    if edit @latest is some(secret) and secret.key_id is none {
      made = own.last_where(it => it.name == secret.name and not secret.older_ids.has(it.id))
      secret.key_id = made?.id
    }
  }

  <div class="card stack keys" id="keys">
    <h2>"Keys for CI"</h2>
    <p class="muted">
      "A key lets a script read the list of the tests that are off, and nothing else. A new password ends all of your keys."
    </p>
    if not own.is_empty() {
      <ul class="list">
        for item in own { <KeyRow item={item}/> }
      </ul>
    }
    if @latest is some(secret) and own.any(it => it.id == secret.key_id) {
      <p class="alert warning">"Copy this key now. It won't be shown again."</p>
      <code_view.Code text={secret.text} title={secret.name} line_numbers={false} wrap={true}/>
    }
    <form
      on.submit={
        await make(form)
        form.reset()
      }
    >
      <Field label="What a new key is for" name="name" placeholder="Nightly build" required/>
      <footer><button>"Make a key"</button></footer>
    </form>
  </div>
}

view KeyRow(item: Key) {
  <li>
    <div class="prose">{item.name}<small>"Made on {locale.moment_date(item.made_at)}"</small></div>
    <button
      aria-label="Revoke {item.name}"
      on.click={
        if await dialog.confirm(
          "Revoke {item.name}?",
          detail: "A script that uses this key will no longer get the list.",
          accept: "Revoke this key",
          is_destructive: true,
        ) {
          await Server.keys.revoke(item.id)
        }
      }
    >
      "Revoke"
    </button>
  </li>
}
