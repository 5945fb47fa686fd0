// How a participant is shown to the team.
import locale
import ../../src/deadlines { Need }
import ../../src/matching { Standing }
import ../../src/participants { Case }

pub table standing_label(standing: Standing) -> Str {
  :moved      => "Moved"
  :ready      => "Has a method"
  :unanswered => "Yet to answer"
  :stuck      => "No method"
}

pub table need_label(need: Need) -> Str {
  :overdue       => "Past their last day"
  :asked         => "Asked for more time"
  :no_method     => "No method suits them"
  :open_question => "No method yet, and a question to answer"
  :running_out   => "Time is nearly up"
}

table standing_tone(standing: Standing) -> Literal {
  :moved      => "success"
  :ready      => "primary"
  :unanswered => ""
  :stuck      => "danger"
}

pub view StandingBadge(standing: Standing) {
  <span class="badge {standing_tone(standing)}">{standing_label(standing)}</span>
}

// Draws one cell of any table of participants.
pub view CaseCell(row: Case, field: Text) {
  match field {
    "name" => {
      <a href="/participants/{row.id}">{row.name}</a>
      <small class="email">{row.email}</small>
    }
    "standing" => <StandingBadge standing={row.standing}/>
    "method" => "{row.method}"
    "need" => <NeedText row={row}/>
    else => <LastDay row={row}/>
  }
}

pub view LastDay(row: Case) {
  if row.last_day is some(day) { {locale.date(day)} }
  if row.is_extended { " " <span class="badge aside">"Extended"</span> }
}

pub view NeedText(row: Case) {
  if row.need is some(reason) {
    <span class="status" class.danger={reason is :overdue} class.warning={reason is not :overdue}>
      {need_label(reason)}
    </span>
  }
  if row.request is some(reason) and not reason.is_blank() {
    <small class="request">"“{reason}”"</small>
  }
}
