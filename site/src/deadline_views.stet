// How long someone has.
import icons { Icon }
import locale
import widgets/dialog
import ../../src/deadlines { Timing }
import ../../src/plan
import ./layout { FormButtons, TextField }

pub fn countdown(days_left: Int) -> Text {
  if days_left == 0 { return "Today is the last day" }
  days = days_left.abs().with_noun("day", "days")
  if days_left > 0 { "{days} left" } else { "Ended {days} ago" }
}

pub view MyDeadline(timing: Timing, has_asked: Bool) {
  var is_asking = false
  live last_day = locale.date(timing.last_day, :long)

  <div class="deadline" class.passed={timing.days_left < 0}>
    <Icon name={icons.calendar_clock}/>
    <div>
      <p>
        <strong>
          if timing.days_left < 0 {
            "Your last day to use “{timing.old_method}” was {@last_day}."
          } else {
            "You can use “{timing.old_method}” until {@last_day}."
          }
        </strong>
      </p>
      <p>
        "{countdown(timing.days_left)}."
        if timing.last_day > timing.cutoff { " That includes your extension." }
        if has_asked {
          " You've asked for more time, and the team's answer will show here."
        }
      </p>
    </div>
    if has_asked {
      <button on.click={await Server.plan.withdraw_request()}>"Withdraw my request"</button>
    } else {
      <button on.click={@is_asking = true}>"Ask for more time"</button>
    }
  </div>
  if @is_asking { <AskDialog on.close={@is_asking = false}/> }
}

view AskDialog(on.close) {
  <dialog.Dialog aria-label="More time" on.close={on.close()}>
    <form
      data-never-store=""
      on.submit={
        await Server.plan.ask_for_time(form)
        on.close()
      }
    >
      <h2>"Do you need more time?"</h2>
      <TextField label="Anything that the team should know (optional)" name="reason" autofocus/>
      <FormButtons accept="Ask the team" on.cancel={on.close()}/>
    </form>
  </dialog.Dialog>
}
