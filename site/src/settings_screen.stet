// The lead's settings. Anyone else who opens this can only read them.
import editing { Draft }
import widgets/toasts
import ../../src/account
import ../../src/policy
import ./layout { Shell }

view SettingsScreen() at "/settings" in Shell {
  live me = await Server.account.me()
  live settings = await Server.policy.current()
  var draft = Draft.of(@settings)

  <title>"Settings · Reprieve"</title>
  <main class="flow narrow">
    <h1>"Settings"</h1>
    <form
      class="card"
      edits={edit @draft}
      key={1}
      on.submit={
        await Server.policy.update(form)
        toasts.show("The settings are saved.", kind: :success)
      }
    >
      <DaysField
        label="Notice period"
        value={edit @draft.notice_days}
        readonly={@me.role is not :lead}
      >
        "How long maintainers have to react. Open proposals keep the notice that they began with."
      </DaysField>
      <DaysField
        label="Standard allowance"
        value={edit @draft.allowance}
        readonly={@me.role is not :lead}
      >
        "What a maintainer can pledge in a quarter, unless they have an allowance of their own. A change applies to this quarter too."
      </DaysField>
      if @me.role is :lead { <footer><button class="primary">"Save"</button></footer> }
    </form>
  </main>
}

view DaysField(label: Str, children: view(), ...input) {
  <div>
    <label>
      "{label}, in days"
      <input type="number" aria-label="{label}, in days" required .../>
      <small>children()</small>
    </label>
  </div>
}
