// A participant's methods, and the ways to report how they went.
import calls
import icons { Icon }
import widgets/dialog
import widgets/toasts
import ../../src/assessment { StuckStep }
import ../../src/catalog { Method }
import ../../src/reports
import ./layout { FormButtons, TextField }

pub view Suggestion(method: Method) {
  live decision = calls.deciding_on(method)
  var is_stuck = false

  fn report_success() {
    question = "Did you sign in with “{method.name}”?"
    detail = "Only say yes once you've got all the way in. The team will count you as moved."
    if await dialog.confirm(question, detail: detail, accept: "Yes, I got in", decline: "Not yet") {
      await Server.reports.worked(@decision.seen)
    }
  }

  <MethodSteps method={method}>
    <button class="primary" aria-label="It worked: {method.name}" on.click={await report_success()}>
      <Icon name={icons.check}/>
      "It worked"
    </button>
    <button aria-label="I got stuck: {method.name}" on.click={@is_stuck = true}>
      "I got stuck"
    </button>
  </MethodSteps>
  if @is_stuck {
    <StuckDialog method={method} on.close={@is_stuck = false}/>
  }
}

pub view MovedTo(method: Method) {
  <MethodSteps method={method} class="chosen">
    <button on.click={await Server.reports.stopped_working()}>"It no longer works for me"</button>
  </MethodSteps>
}

view MethodSteps(method: Method, children: view(), ...article) {
  <article class="card stack method" aria-label={method.name} ...>
    <h2>{method.name}</h2>
    if not method.summary.is_blank() { <p class="muted">{method.summary}</p> }
    <ol class="steps">
      for step in method.steps { <li>{step.text}</li> }
    </ol>
    <footer class="row">children()</footer>
  </article>
}

view StuckDialog(method: Method, on.close) {
  live decision = calls.deciding_on(method)

  <dialog.Dialog aria-label="Where did you get stuck?" on.close={on.close()}>
    <form
      data-never-store=""
      on.submit={
        await Server.reports.got_stuck(@decision.seen, form)
        toasts.show("Thank you. We won't suggest that step again.", kind: :success)
        on.close()
      }
    >
      <fieldset class="choices">
        <legend>"Where did you get stuck?"</legend>
        for step in method.steps {
          <label class="choice">
            <input type="radio" name="step_id" value={step.id} required/>
            {step.text}
          </label>
        }
      </fieldset>
      <TextField label="What happened? (optional)" name="note"/>
      <FormButtons accept="Tell the team" on.cancel={on.close()}/>
    </form>
  </dialog.Dialog>
}

pub view StuckSteps(steps: List<StuckStep>) {
  <section>
    <h2>"Steps where you got stuck"</h2>
    <ul class="list stuck-steps">
      for step in steps {
        <li>
          <div>{step.text} <small>{step.note}</small></div>
          if step.has_changed {
            <span class="badge primary">"Changed since you tried it"</span>
          }
          <button
            aria-label="Try again: {step.text}"
            on.click={await Server.reports.try_again(step.id)}
          >
            "Try again"
          </button>
        </li>
      }
    </ul>
  </section>
}
