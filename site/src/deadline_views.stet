// How long someone has.
import icons { Icon }
import locale
import ../../src/deadlines { Timing }

pub fn countdown(days_left: Int) -> Text {
  if days_left == 0 { return "Today is the last day" }
  days = days_left.abs().with_noun("day", "days")
  if days_left > 0 { "{days} left" } else { "Ended {days} ago" }
}

pub view MyDeadline(timing: Timing) {
  live last_day = locale.date(timing.last_day, :long)

  <div class="deadline" class.passed={timing.days_left < 0}>
    <Icon name={icons.calendar_clock}/>
    <div>
      <p>
        <strong>
          if timing.days_left < 0 {
            "Your last day to use “{timing.old_method}” was {@last_day}."
          } else {
            "You can use “{timing.old_method}” until {@last_day}."
          }
        </strong>
      </p>
      <p>
        "{countdown(timing.days_left)}."
        if timing.last_day > timing.cutoff { " That includes your extension." }
      </p>
    </div>
  </div>
}
