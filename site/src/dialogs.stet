// The dialogs that several buttons share.
import widgets/dialog
import ../../share/inputs { Note }
import ./parts { TextField }

pub view FormDialog(title: Str, on.close, children: view()) {
  <dialog.Dialog aria-label={title} on.close={on.close()}>
    <div class="stack"><h2>{title}</h2>children()</div>
  </dialog.Dialog>
}

pub data Answer { reason: Note }

// Asks why, for the proposal's history. The title is also the label of the button that accepts.
pub view ReasonDialog(title: Str, on.accept: Answer, on.close, children: view()) {
  <FormDialog title="{title}?" on.close={on.close()}>
    <p>children()</p>
    <form
      on.submit={
        await on.accept(form)
        await on.close()
      }
    >
      <TextField label="Why" name="reason" required autofocus/>
      <footer>
        <button class="primary">{title}</button>
        <button type="button" on.click={on.close()}>"Cancel"</button>
      </footer>
    </form>
  </FormDialog>
}
