// Saying what's being retired, and when.
import editing { Draft }
import widgets/dialog
import ../../src/retirement { RetirementDetails }
import ./layout { Field, FormButtons }

pub view CutoffDialog(saved: RetirementDetails?, on.close) {
  var draft = Draft.of(saved)

  <dialog.Dialog aria-label="The cutoff" on.close={on.close()}>
    <form
      edits={edit @draft}
      key={1}
      on.submit={
        await Server.retirement.set(form)
        on.close()
      }
    >
      <h2>"The cutoff"</h2>
      <Field label="The old method's name" value={edit @draft.old_method} required autofocus/>
      <Field label="The last day that it works" type="date" value={edit @draft.cutoff} required/>
      <p class="muted">"Participants see this at once. Anyone with a later extension keeps it."</p>
      <FormButtons accept="Save" on.cancel={on.close()}/>
    </form>
  </dialog.Dialog>
}
