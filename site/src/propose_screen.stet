// The form for a new proposal.
import router
import ../../src/proposals
import ./layout { Field, Shell }

view ProposeScreen() at "/propose" in Shell {
  <title>"New proposal"</title>
  <main class="flow narrow">
    <h1>"Propose switching a test off"</h1>
    <form
      class="card"
      on.submit={
        _ = await Server.proposals.propose(form)
        router.push("/")
      }
    >
      <Field
        label="Test"
        name="test_name"
        required
        autofocus
        autocomplete="off"
        spellcheck="false"
      />
      <div><label>"How it fails" <textarea name="summary" required></textarea></label></div>
      <Field label="Link to a failed run (optional)" name="link" type="url"/>
      <div>
        <label>"Output (optional)" <textarea name="output" spellcheck="false"></textarea></label>
      </div>
      <footer><button class="primary">"Propose"</button></footer>
    </form>
  </main>
}
