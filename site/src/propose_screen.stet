// The form for a new proposal.
import calls { CallError }
import router
import ../../share/in_the_way
import ../../src/policy
import ../../src/proposals
import ./layout { Field, Shell }
import ./parts { TextField, days }

view ProposeScreen() at "/propose" in Shell {
  live settings = await Server.policy.current()
  var other_number: Int? = none

  <title>"New proposal · Reprieve"</title>
  <main class="flow narrow">
    <hgroup>
      <h1>"Propose switching a test off"</h1>
      <p>
        "Maintainers get {days(@settings.notice_days)} of notice. If none of them promises a repair, the project lead can go ahead."
      </p>
    </hgroup>
    <form
      class="card"
      on.submit={
        @other_number = none
        number = await Server.proposals.propose(form) catch CallError(refusal) {
          @other_number = in_the_way.number_in(refusal.code else "")
          fail refusal
        }

        router.push("/proposals/{number}")
      }
    >
      <Field
        label="Test"
        name="test_name"
        class="code"
        placeholder="net/pool_test.py::test_reconnect"
        required
        autofocus
        autocomplete="off"
        spellcheck="false"
        on.input={@other_number = none}
      />
      if @other_number is some(number) {
        <div><a href="/proposals/{number}">"Go to proposal #{number}"</a></div>
      }
      <TextField
        label="What goes wrong"
        name="summary"
        placeholder="How often it fails, where, and what that holds up"
        required
      />
      <Field label="Link to a failed run (optional)" name="link" type="url"/>
      <TextField label="Output (optional)" name="output" class="code" spellcheck="false"/>
      <footer>
        <button class="primary">"Propose"</button>
        <button type="button" on.click={router.push("/")}>"Cancel"</button>
      </footer>
    </form>
  </main>
}
