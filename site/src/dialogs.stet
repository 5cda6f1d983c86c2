// The dialogs that several buttons share.
import widgets/dialog
import ../../share/inputs { Note }
import ./parts { TextField }

// A dialog with a form, whose fields are the children. Cancel, Escape and a click outside it all
// send `on.close`, and never submit.
//
// The caller writes the form's `on.submit`, which saves and then closes the dialog. That can't be
// done here, since Stet has to know the types that `form` stands for.
pub view FormDialog(
  title: Str,
  submitter: Str,
  is_destructive: Bool = false,
  starts_on_cancel: Bool = false,
  on.close,
  intro: view(),
  children: view(),
  other_buttons: view(),
  ...form,
) {
  <dialog.Dialog aria-label={title} on.close={on.close()}>
    <div class="stack">
      <h2>{title}</h2>
      intro()
      <form ...>
        children()
        <footer>
          <button class={if is_destructive { "danger" } else { "primary" }}>
            {submitter}
          </button>
          <button type="button" autofocus={starts_on_cancel} on.click={on.close()}>"Cancel"</button>
          other_buttons()
        </footer>
      </form>
    </div>
  </dialog.Dialog>
}

pub data Answer { reason: Note }

// Asks why, for the proposal's history. The title is also the label of the button that accepts.
pub view ReasonDialog(title: Str, detail: Str, on.accept: Answer, on.close) {
  <FormDialog
    title="{title}?"
    submitter={title}
    on.submit={
      // allow(unchecked-edit): the field starts blank, and only the title comes from the caller
      await on.accept(form)
      await on.close()
    }
    on.close={on.close()}
  >
    view intro() { <p>{detail}</p> }
    <TextField label="Why" name="reason" required autofocus/>
  </FormDialog>
}
