// Showing what a step demands, and the forms that write a step.
import editing { Draft }
import widgets/dialog
import ../../src/state { Ability, Step, Topic }
import ../../src/steps { StepDetails }
import ./layout { FormButtons, Field }

pub view Demands(step: Step, known: List<Ability>) {
  <ul class="demands" aria-label="Demands">
    for ability in known if step.demands.has(ability.id) {
      <li class="badge">{ability.wording}</li>
    }
    if step.demands.is_empty() { <li class="badge">"Demands nothing"</li> }
  </ul>
}

// `on.add` is given the new step's id.
pub view NewStepDialog(known: List<Ability>, on.add: Text, on.close) {
  var draft = Draft<StepDetails>.blank()

  <dialog.Dialog class="roomy" aria-label="Add a step" on.close={on.close()}>
    <form
      edits={edit @draft}
      key={1}
      on.submit={
        id = await Server.steps.add(form)
        on.add(id)
        on.close()
      }
    >
      <h2>"Add a step"</h2>
      <StepFields draft={edit @draft} known={known}/>
      <FormButtons accept="Add" on.cancel={on.close()}/>
    </form>
  </dialog.Dialog>
}

pub view EditStepDialog(step: Step, known: List<Ability>, on.close) {
  var draft = Draft.of(StepDetails { text: step.text, demands: step.demands })

  <dialog.Dialog class="roomy" aria-label="Edit a step" on.close={on.close()}>
    <form
      edits={edit @draft}
      key={step.id}
      on.submit={
        await Server.steps.update(step.id, form)
        on.close()
      }
    >
      <h2>"Edit a step"</h2>
      <StepFields draft={edit @draft} known={known}/>
      <p class="muted">"This changes every method that has the step, and who each one suits."</p>
      <p class="muted">
        "Adding a demand makes people who have moved to those methods report again. Rewording the step or taking out a demand leaves them moved, so if it's really a different step, write a new one."
      </p>
      <FormButtons accept="Save step" on.cancel={on.close()}/>
    </form>
  </dialog.Dialog>
}

view StepFields(edit draft: Draft<StepDetails>, known: List<Ability>) {
  // Someone else may delete an ability that's ticked but not saved. It keeps a box, so that it can
  // be unticked.
  live deleted_ids = (@draft.demands.value() else []).filter(id => not known.any(it => it.id == id))

  // The saved demands are sorted, and the form would take any other order for an edit.
  fn sort_demands() {
    if @draft.demands.value() is some(ids) { @draft.demands.set(ids.sorted()) }
  }

  <Field label="What the person has to do" value={edit @draft.text} required autofocus/>
  <p>"Tick all that it demands. Someone who lacks any one of these is blocked."</p>
  if known.is_empty() {
    <p class="alert">"There's nothing to tick yet. Add some abilities first."</p>
  }
  <div class="demand-choices" on.change={sort_demands()}>
    for topic in Topic.all if known.any(ability => ability.topic == topic) key topic {
      <fieldset>
        <legend>{topic.label}</legend>
        for ability in known if ability.topic == topic {
          <label>
            <input type="checkbox" value={ability.id} checked={edit @draft.demands}/>
            {ability.wording}
          </label>
        }
      </fieldset>
    }
    for id in @deleted_ids {
      <label>
        <input type="checkbox" value={id} checked={edit @draft.demands}/>
        "A deleted ability"
      </label>
    }
  </div>
}
