// Why a test is thought to be unreliable, and the fields in which its proposer says so.
import editing { Draft }
import extra/code_view
import ../../share/inputs { Evidence }
import ../../src/proposals
import ./layout { Field }
import ./parts { OutsideLink, TextField }

pub view EvidenceSection(number: Int, evidence: Evidence, may_edit: Bool) {
  var is_editing = false

  <section class="stack evidence">
    <header class="row">
      <h2>"How it fails"</h2>
      if may_edit and not @is_editing {
        <button class="ghost small end" on.click={@is_editing = true}>"Edit"</button>
      }
    </header>
    if @is_editing {
      <EvidenceEditor number={number} evidence={evidence} on.close={@is_editing = false}/>
    } else {
      <p class="prose">{evidence.summary}</p>
      if evidence.link is some(link) { <OutsideLink address={link}/> }
      if not evidence.output.is_blank() {
        <code_view.Code text={evidence.output} title="Output" line_numbers={false}/>
      }
    }
  </section>
}

view EvidenceEditor(number: Int, evidence: Evidence, on.close) {
  var draft = Draft.of(evidence)

  <form
    edits={edit @draft}
    key={number}
    on.submit={
      await Server.proposals.edit_evidence(number, form)
      on.close()
    }
  >
    <TextField label="What goes wrong" value={edit @draft.summary} required autofocus/>
    <Field label="Link to a failed run (optional)" type="url" value={edit @draft.link}/>
    <TextField
      label="Output (optional)"
      class="code"
      spellcheck="false"
      value={edit @draft.output}
    />
    <footer>
      <button class="primary">"Save"</button>
      <button type="button" on.click={on.close()}>"Cancel"</button>
    </footer>
  </form>
}
