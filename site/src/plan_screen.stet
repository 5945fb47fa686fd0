// A participant's first screen, with the methods that suit them.
import locale
import router
import ../../src/assessment { Assessment, Lapse }
import ../../src/plan { Plan }
import ./deadline_views { MyDeadline }
import ./layout { Shell }
import ./reporting { MovedTo, StuckSteps, Suggestion }
import ./ruled_out { RuledOutList }

view PlanScreen() at "/" in Shell {
  live mine = await Server.plan.mine()

  task send_team_on {
    run while @mine is none

    router.replace("/overview")
  }

  if @mine is some(mine) { <MyPlan mine={mine}/> }
}

view MyPlan(mine: Plan) {
  live found = mine.assessment

  <title>"My plan"</title>
  <Headline found={@found}/>
  if @found.lapse is some(lapse) { <WhyNotMoved lapse={lapse}/> }
  if @found.move is none and mine.timing is some(timing) {
    <MyDeadline timing={timing} has_asked={mine.has_asked}/>
  }
  for method in @found.suggested.sorted_by(it => it.id != @found.retry_id) {
    if @found.move is none {
      <Suggestion method={method}/>
    } else if @found.move?.method_id == method.id {
      <MovedTo method={method}/>
    }
  }
  if not @found.stuck_steps.is_empty() { <StuckSteps steps={@found.stuck_steps}/> }
  if @found.move is none and @found.answered_count > 0 and not @found.ruled_out.is_empty() {
    <section>
      <h2>"Methods that we haven't suggested"</h2>
      <RuledOutList methods={@found.ruled_out}/>
    </section>
  }
}

view WhyNotMoved(lapse: Lapse) {
  <div class="alert warning lapse">
    match lapse {
      :lost_method => <p>
        "The method that worked for you has been withdrawn, or may no longer suit you, so we don't count you as moved."
      </p>
      :changed(method_name, step_texts) => {
        <p>
          "“{method_name}” has changed since it worked for you, so we don't count you as moved. These steps are new, or demand more:"
        </p>
        <ul>
          for i, text in step_texts key i { <li>{text}</li> }
        </ul>
        <p>"Please try it again, and tell us how it went."</p>
      }
      :steps_unknown(method_name) => <p>
        "You told us that “{method_name}” worked, but we didn't record which steps it had then, so we don't count you as moved. Please try it again, and tell us how it went."
      </p>
    }
  </div>
}

view Headline(found: Assessment) {
  live count = found.suggested.size
  live is_new = found.answered_count == 0 and found.unasked_count > 0

  <hgroup class="headline" aria-live="polite">
    if found.move is some(move) {
      <h1>"You've moved to “{move.method_name}”"</h1>
      <p>
        "You told us on {locale.date(move.day, :long)} that it works. There's nothing more to do."
      </p>
    } else if found.standing is :ready {
      <h1>"{@count.with_noun("method suits", "methods suit")} you"</h1>
      <p>"You've told us that you can do every step. Have a go, and then tell us how it went."</p>
    } else if @is_new {
      <h1>"Let's find a way to sign in that works for you"</h1>
      <p>"Tick what you can do, and we'll show you only the methods that you can use."</p>
    } else if found.standing is :unanswered {
      <h1>"We need to ask you a little more"</h1>
      <p>"A method may suit you, but it has a step that we haven't asked you about."</p>
    } else {
      <h1>"No method suits you yet"</h1>
      <p>
        "That's ours to fix. The team can see this, and a new method will appear here if it suits you."
      </p>
    }
  </hgroup>
  if @is_new {
    <div><a class="button primary" href="/answers">"Tick what you can do"</a></div>
  } else if found.unasked_count > 0 {
    <p class="alert">
      <a href="/answers">
        "Answer {found.unasked_count.with_noun("new question", "new questions")}"
      </a>
    </p>
  }
}
