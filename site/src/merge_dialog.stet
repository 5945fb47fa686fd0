// Merging a step that was written twice.
import calls { Seen }
import text_search
import widgets/combobox
import widgets/dialog
import widgets/toasts
import ../../src/state { Ability, Step }
import ../../src/steps { ListedStep }
import ./step_views { Demands }

// Both steps stay as they were when they were chosen, so the server refuses the merge, and says
// why, if either has changed by the time of the yes.
pub view MergeDialog(duplicate: ListedStep, all: List<ListedStep>, known: List<Ability>, on.close) {
  var kept: Step? = none
  live latest = all.first_where(it => it.step.id == duplicate.step.id) else duplicate

  if @kept is some(kept) {
    <ConfirmMerge
      duplicate={duplicate.step}
      kept={kept}
      method_names={@latest.method_names}
      known={known}
      on.close={on.close()}
    />
  } else {
    <PickKept
      duplicate={duplicate.step}
      choices={all.map(it => it.step).filter(step => step.id != duplicate.step.id)}
      on.pick={@kept = value}
      on.close={on.close()}
    />
  }
}

view PickKept(duplicate: Step, choices: List<Step>, on.pick: Step, on.close) {
  var typed = ""

  <dialog.Dialog aria-label="Merge a step" on.close={on.close()}>
    <div class="stack">
      <h2>"Merge “{duplicate.text}”"</h2>
      <p>"Choose the step to keep in its place."</p>
      <combobox.Combobox
        aria-label="The step to keep"
        placeholder="Find a step…"
        mode={:always_open}
        no_options="No other step matches."
        text={@typed}
        options={choices.filter(step => text_search.contains(step.text, @typed))}
        on.input={@typed = value}
        on.pick={on.pick(value)}
      >
        view row(step) { {step.text} }
      </combobox.Combobox>
      <footer><button type="button" on.click={on.close()}>"Cancel"</button></footer>
    </div>
  </dialog.Dialog>
}

view ConfirmMerge(
  duplicate: Step,
  kept: Step,
  method_names: List<Text>,
  known: List<Ability>,
  on.close,
) {
  <dialog.AlertDialog class="roomy" aria-label="Merge these steps?" on.close={on.close()}>
    <form
      class="merge"
      on.submit={
        // allow(unchecked-edit): both are copies from when they were chosen, which no refresh changes.
        await Server.steps.merge(Seen.of(duplicate), Seen.of(kept))
        toasts.show("Merged into “{kept.text}”.", kind: :success)
        on.close()
      }
    >
      // With the focus here, a second Enter after picking doesn't say yes.
      <h2 tabindex="-1" autofocus>"Merge these steps?"</h2>
      <dl class="facts">
        <dt>"Duplicate"</dt>
        <dd><strong>{duplicate.text}</strong> <Demands step={duplicate} known={known}/></dd>
        <dt>"Step to keep"</dt>
        <dd><strong>{kept.text}</strong> <Demands step={kept} known={known}/></dd>
        <dt>"Methods that will change"</dt>
        <dd>
          {if method_names.is_empty() { "None" } else { method_names.join(", ") }}
        </dd>
      </dl>
      if not kept.demands.all(id => duplicate.demands.has(id)) {
        <p class="alert warning">
          "The step to keep demands something that the duplicate doesn't. People who moved by doing just the duplicate will have to report again."
        </p>
      }
      <p class="muted">
        "Having done either step will count as having done the other. Anyone who is stuck on either will be stuck on the kept step, and will have to report again if they had moved to a method that has it."
      </p>
      <p><strong>"This can't be undone."</strong></p>
      <footer>
        <button class="danger">"Yes, merge them"</button>
        <button type="button" on.click={on.close()}>"Cancel"</button>
      </footer>
    </form>
  </dialog.AlertDialog>
}
