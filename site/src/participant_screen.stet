// What the team sees of one participant.
import locale
import ../../src/assessment { Assessment, Lapse }
import ../../src/notices
import ../../src/participants
import ./case_views { LastDay, NeedText, StandingBadge }
import ./extensions_screen { GrantDialog }
import ./layout { Shell }
import ./notice_views { TheirNotices }
import ./ruled_out { RuledOutList }

view ParticipantScreen(id: Text) at "/participants/{id}" in Shell {
  live person = await Server.participants.one(id)
  live mailed = await Server.notices.last_mailed(id)
  live row = @person.row
  live found = @person.assessment
  var is_granting = false

  <title>{@row.name}</title>
  <header>
    <hgroup><h1>{@row.name}</h1><p>{@row.email}</p></hgroup>
    if @row.last_day is not none {
      <button class="primary" on.click={@is_granting = true}>"Grant an extension"</button>
    }
  </header>
  <dl class="facts card">
    <dt>"Progress"</dt>
    <dd><StandingBadge standing={@row.standing}/></dd>
    if @found.move is some(move) {
      <dt>"Reported"</dt>
      <dd>"“{move.method_name}” worked, on {locale.date(move.day)}"</dd>
    } else if @found.lapse is some(lapse) {
      <dt>"Reported"</dt>
      <dd class="lapse"><WhyNotMoved lapse={lapse}/></dd>
    }
    <dt>"Answered"</dt>
    <dd>"{@found.answered_count} of {@found.answered_count + @found.unasked_count} questions"</dd>
    if @row.last_day is not none {
      <dt>"Last day"</dt>
      <dd><LastDay row={@row}/></dd>
    }
    if @row.need is not none {
      <dt>"Needs an extension"</dt>
      <dd><NeedText row={@row}/></dd>
    }
  </dl>
  if @is_granting {
    <GrantDialog people={[@row]} on.close={@is_granting = false}/>
  }
  <TheirMethods found={@found}/>
  <TheirNotices mailed={@mailed}/>
}

view WhyNotMoved(lapse: Lapse) {
  match lapse {
    :lost_method => "A method worked, but it has been withdrawn or may no longer suit them"
    :changed(method_name, step_texts) => {
      "“{method_name}” has changed since it worked for them, so they need to try it again. These steps are new, or demand more:"
      <ul>
        for i, text in step_texts key i { <li>{text}</li> }
      </ul>
    }
    :steps_unknown(method_name) => {
      "“{method_name}” worked, but the report doesn't say which steps it had, so they need to try it again"
    }
  }
}

view TheirMethods(found: Assessment) {
  if not found.suggested.is_empty() {
    <section>
      <h2>"Methods that suit them"</h2>
      <ul class="list suited">
        for method in found.suggested { <li><strong>{method.name}</strong></li> }
      </ul>
    </section>
  }
  if found.answered_count > 0 and not found.ruled_out.is_empty() {
    <section>
      <h2>"Methods that are ruled out"</h2>
      <RuledOutList methods={found.ruled_out}/>
    </section>
  }
  if not found.stuck_steps.is_empty() {
    <section>
      <h2>"Where they got stuck"</h2>
      <ul class="list stuck-steps">
        for step in found.stuck_steps {
          <li><div>{step.text} <small>{step.note}</small></div></li>
        }
      </ul>
    </section>
  }
}
