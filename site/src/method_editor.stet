// Describing a method as a list of steps.
import editing { Draft }
import router
import text_search
import extra/sortable { Sortable }
import widgets/combobox
import ../../src/abilities
import ../../src/methods { MethodDetails }
import ../../src/state { Ability, Step }
import ../../src/steps
import ./layout { FormButtons, Field, Shell, TextField }
import ./step_views { Demands, NewStepDialog }

view NewMethodScreen() at "/methods/new" in Shell {
  live listed = await Server.steps.list()
  live known = await Server.abilities.list()

  <title>"Add a method"</title>
  <h1>"Add a method"</h1>
  <MethodForm id={none} saved={none} library={@listed.map(it => it.step)} known={@known}/>
}

view EditMethodScreen(id: Text) at "/methods/{id}/edit" in Shell {
  live saved = await Server.methods.details(id)
  live listed = await Server.steps.list()
  live known = await Server.abilities.list()

  <title>"Edit {@saved.name}"</title>
  <h1>"Edit “{@saved.name}”"</h1>
  <MethodForm id={id} saved={@saved} library={@listed.map(it => it.step)} known={@known}/>
}

// `id` and `saved` are none for a new method.
view MethodForm(id: Text?, saved: MethodDetails?, library: List<Step>, known: List<Ability>) {
  var draft = Draft.of(saved)
  var is_writing_step = false
  live ids = @draft.step_ids.value() else []

  <form
    class="method-form"
    edits={edit @draft}
    key={id else "new"}
    on.submit={
      if id is some(method_id) {
        await Server.methods.update(method_id, form)
      } else {
        _ = await Server.methods.add(form)
      }

      router.push("/methods")
    }
  >
    <Field label="Name" value={edit @draft.name} required/>
    <TextField label="What to know, such as where to start (optional)" value={edit @draft.summary}/>
    <h2>"Steps, in order"</h2>
    <div form-part={edit @draft.step_ids} tabindex="-1">
      <ChosenSteps
        ids={@ids}
        library={library}
        known={known}
        on.change={@draft.step_ids.set(value)}
      />
    </div>
    <StepPicker
      choices={library.filter(step => not @ids.has(step.id))}
      on.pick={@draft.step_ids.push(Draft.of(value))}
      on.write_step={@is_writing_step = true}
    />
    if id is not none {
      <p class="muted">
        "Adding a step makes people who have moved to this method report again, even if it demands nothing. Changing the name or what to know, or reordering or removing steps, leaves them moved."
      </p>
    }
    <FormButtons
      accept={if id is none { "Save as a draft" } else { "Save method" }}
      on.cancel={router.push("/methods")}
    />
  </form>
  if @is_writing_step {
    <NewStepDialog
      known={known}
      on.add={@draft.step_ids.push(Draft.of(value))}
      on.close={@is_writing_step = false}
    />
  }
}

view ChosenSteps(
  ids: List<Text>,
  library: List<Step>,
  known: List<Ability>,
  on.change: List<Text>,
) {
  if ids.is_empty() { <p class="muted">"It has no steps yet."</p> }
  <Sortable
    items={ids.map(id => step_in(library, id))}
    id={step => step.id}
    name={step => Text(step.text)}
    label="Steps"
    on.move={
      var moved = copy ids
      value.apply(edit moved, id => id)
      on.change(moved)
    }
  >
    view row(step) {
      <div class="chosen-step">
        <div><strong>{step.text}</strong> <Demands step={step} known={known}/></div>
        <button
          type="button"
          class="ghost small"
          aria-label="Remove {step.text}"
          on.click={on.change(ids.filter(id => id != step.id))}
        >
          "Remove"
        </button>
      </div>
    }
  </Sortable>
}

// Someone else may delete a step that has been picked but not saved. It stays in the list, so that
// it can be removed.
fn step_in(library: [Step], id: Str) -> Step {
  library.first_where(step => step.id == id) else Step { id, text: "A deleted step", demands: [] }
}

view StepPicker(choices: List<Step>, on.pick: Text, on.write_step) {
  var typed = ""
  live matches = choices.filter(step => text_search.contains(step.text, @typed))

  <div class="row step-picker">
    <combobox.Combobox
      aria-label="Add an existing step"
      placeholder="Add an existing step…"
      mode={:auto_highlight}
      no_options="No step matches. Write a new one."
      text={@typed}
      options={@matches}
      on.input={@typed = value}
      // With no step highlighted, Enter would send the form, even with Shift held.
      on.keydown={if event.key == "Enter" { event.prevent_default() }}
      on.pick={
        on.pick(value.id)
        @typed = ""
      }
    >
      view row(step) { {step.text} }
    </combobox.Combobox>
    <button type="button" on.click={on.write_step()}>"Write a new step"</button>
  </div>
}
