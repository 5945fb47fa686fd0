// The words of a notice.
import time { Date }
import ./deadlines { Timing }
import ./state { NewsKind }

// All that a notice is written from. Other people may read someone's mail, so the only text here is
// the old method's name.
pub data Letter { kinds: List<NewsKind>, timing: Timing?, is_invited: Bool = false }

pub const subject = "News about how you sign in"

const invitation_line =
  "You haven't chosen a password yet, so we're sending you a new invitation in another email."

pub fn Letter.text(self, site_url: Href) -> Text {
  var paragraphs: List<Text> = ["The way you sign in to our portal is changing."]
  if @timing is some(timing) { paragraphs.push(last_day_line(timing)) }
  paragraphs += @kinds.map(kind => Text(wording(kind)))
  if @is_invited { paragraphs.push(invitation_line) }
  plan: Href = "{site_url}/"
  paragraphs.push("See your plan:\n{plan}\n")
  paragraphs.join("\n\n")
}

table wording(kind: NewsKind) -> Str {
  :last_day         => "Please note that last day. It replaces any that we gave you before."
  :running_out      => "Time is nearly up. If you need longer, you can ask for it in your plan."
  :lapsed_report    => "You told us that a new method worked, but that report no longer counts, so there's more to do."
  :suggested_method => "A method suits you. Please try it, and tell us how it went."
  :open_question    => "There's a question for you to answer, which may find you a method."
  :changed_step     => "A step that you got stuck on has changed, so you may want to try it again."
}

fn last_day_line(timing: Timing) -> Text {
  Timing { old_method, last_day, days_left, .. } = timing
  day = in_words(last_day)
  if days_left < 0 { return "Your last day to use “{old_method}” was {day}." }
  when = if days_left == 0 { "today" } else { "in {days_left.with_noun("day", "days")}" }
  "Your last day to use “{old_method}” is {day}, which is {when}."
}

fn in_words(day: Date) -> Text { "{time.month_names[day.month - 1]} {day.day}, {day.year}" }
