// The team's list of steps.
import calls
import icons { Icon }
import widgets/dialog
import ../../src/abilities
import ../../src/state { Ability }
import ../../src/steps { ListedStep, StepDetails }
import ./layout { CatalogLinks, Empty, Shell }
import ./merge_dialog { MergeDialog }
import ./step_views { Demands, EditStepDialog, NewStepDialog }

view StepsScreen() at "/steps" in Shell {
  live all = await Server.steps.list()
  live known = await Server.abilities.list()
  var is_adding = false
  var merging: ListedStep? = none  // This is here so that the dialog outlasts its step's row.

  <title>"Steps"</title>
  <header>
    <hgroup>
      <h1>"Steps"</h1>
      <p>"Methods share their steps, so a change to one reaches every method that has it."</p>
    </hgroup>
    <button class="primary" on.click={@is_adding = true}>
      <Icon name={icons.plus}/>
      "Add a step"
    </button>
  </header>
  <CatalogLinks/>
  if @all.is_empty() {
    <Empty title="No steps yet">"Add one, such as “Answer an automated call”."</Empty>
  }
  <ul class="list step-list">
    for listed in @all key listed.step.id {
      <StepRow listed={listed} known={@known} on.merge={@merging = listed}/>
    }
  </ul>
  if @is_adding {
    <NewStepDialog known={@known} on.close={@is_adding = false}/>
  }
  if @merging is some(duplicate) {
    <MergeDialog duplicate={duplicate} all={@all} known={@known} on.close={@merging = none}/>
  }
}

view StepRow(listed: ListedStep, known: List<Ability>, on.merge) {
  live step = listed.step
  live decision = calls.deciding_on(StepDetails { text: @step.text, demands: @step.demands })
  var is_editing = false

  <li>
    <div>
      <strong>{@step.text}</strong>
      <small>
        if listed.method_names.is_empty() {
          "In no method"
        } else {
          "In {listed.method_names.join(", ")}"
        }
      </small>
      <Demands step={@step} known={known}/>
    </div>
    <button class="ghost small" aria-label="Edit {@step.text}" on.click={@is_editing = true}>
      "Edit"
    </button>
    <button class="ghost small" aria-label="Merge {@step.text}" on.click={on.merge()}>
      "Merge"
    </button>
    <button
      class="ghost small"
      aria-label="Delete {@step.text}"
      on.click={
        question = "Delete “{@step.text}”?"
        if await dialog.confirm(question, accept: "Delete", is_destructive: true) {
          await Server.steps.delete(@step.id, @decision.seen)
        }
      }
    >
      "Delete"
    </button>
    if @is_editing {
      <EditStepDialog step={@step} known={known} on.close={@is_editing = false}/>
    }
  </li>
}
