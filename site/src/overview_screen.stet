// The team's first screen.
import editing { Draft }
import icons { Icon }
import locale
import widgets/dialog
import ../../src/retirement { RetirementDetails }
import ./layout { Field, FormButtons, Shell }

view OverviewScreen() at "/overview" in Shell {
  live retiring = await Server.retirement.details()
  var is_editing = false

  <title>"Overview"</title>
  <header>
    <hgroup>
      if @retiring is some(retiring) {
        <h1>"Retiring “{retiring.old_method}”"</h1>
        <p>"The cutoff is {locale.date(retiring.cutoff, :long)}."</p>
      } else {
        <h1>"Retire a sign-in method"</h1>
        <p>"No cutoff has been set."</p>
      }
    </hgroup>
    <button on.click={@is_editing = true}>
      <Icon name={icons.calendar_clock}/>
      if @retiring is none { "Set the cutoff" } else { "Change the cutoff" }
    </button>
  </header>
  if @is_editing {
    <CutoffDialog saved={@retiring} on.close={@is_editing = false}/>
  }
}

view CutoffDialog(saved: RetirementDetails?, on.close) {
  var draft = Draft.of(saved)

  <dialog.Dialog aria-label="The cutoff" on.close={on.close()}>
    <form
      edits={edit @draft}
      key={1}
      on.submit={
        await Server.retirement.set(form)
        on.close()
      }
    >
      <h2>"The cutoff"</h2>
      <Field label="The old method's name" value={edit @draft.old_method} required autofocus/>
      <Field label="The last day that it works" type="date" value={edit @draft.cutoff} required/>
      <p class="muted">"Participants see this at once. Anyone with a later extension keeps it."</p>
      <FormButtons accept="Save" on.cancel={on.close()}/>
    </form>
  </dialog.Dialog>
}
