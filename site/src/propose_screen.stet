// The form for a new proposal.
import router
import ../../src/policy
import ../../src/proposals
import ./layout { Field, Shell }
import ./parts { TextField, days }

view ProposeScreen() at "/propose" in Shell {
  live settings = await Server.policy.current()

  <title>"New proposal · Reprieve"</title>
  <main class="flow narrow">
    <hgroup>
      <h1>"Propose switching a test off"</h1>
      <p>
        "Maintainers get {days(@settings.notice_days)} of notice. If none of them promises a repair, the project lead can go ahead."
      </p>
    </hgroup>
    <form
      class="card"
      on.submit={
        number = await Server.proposals.propose(form)
        router.push("/proposals/{number}")
      }
    >
      <Field
        label="Test"
        name="test_name"
        class="code"
        placeholder="net/pool_test.py::test_reconnect"
        required
        autofocus
        autocomplete="off"
        spellcheck="false"
      />
      <TextField
        label="What goes wrong"
        name="summary"
        placeholder="How often it fails, where, and what that holds up"
        required
      />
      <Field label="Link to a failed run (optional)" name="link" type="url"/>
      <TextField label="Output (optional)" name="output" class="code" spellcheck="false"/>
      <footer>
        <button class="primary">"Propose"</button>
        <button type="button" on.click={router.push("/")}>"Cancel"</button>
      </footer>
    </form>
  </main>
}
