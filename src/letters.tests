const site: Href = "https://app.example"

fn with_days_left(days_left: Int) -> Timing {
  (cutoff, last_day) =
    (Date { year: 2027, month: 6, day: 1 }, Date { year: 2027, month: 12, day: 9 })
  Timing { old_method: "Grid card", cutoff, last_day, days_left }
}

test "a notice says each kind of news, gives the last day, and links to the plan" {
  expect Letter { kinds: NewsKind.all, timing: with_days_left(3) }.text(site) == """
    The way you sign in to our portal is changing.

    Your last day to use “Grid card” is December 9, 2027, which is in 3 days.

    Please note that last day. It replaces any that we gave you before.

    Time is nearly up. If you need longer, you can ask for it in your plan.

    You told us that a new method worked, but that report no longer counts, so there's more to do.

    A method suits you. Please try it, and tell us how it went.

    There's a question for you to answer, which may find you a method.

    A step that you got stuck on has changed, so you may want to try it again.

    See your plan:
    https://app.example/

    """
}

test "a notice gives the last day whatever its news, if there's a cutoff" {
  letter = Letter { kinds: [:open_question], timing: none }
  expect not letter.text(site).contains("last day")
  expect Letter { ..letter, timing: with_days_left(0) }.text(site).contains("2027, which is today.")
  expect Letter { ..letter, timing: with_days_left(-1) }.text(site)
    .contains("was December 9, 2027.")
}

// Reads a notice's text back for helpers/mailbox.tests. It's here because `wording` is private.
pub fn kinds_in(text: Str) -> List<NewsKind> {
  NewsKind.all.filter(kind => text.contains(wording(kind)))
}
