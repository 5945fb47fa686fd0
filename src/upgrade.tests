// Starts the server on the files that an earlier release saved.
import test_tabs { css }
import server/scenarios { kill, start }
import ./account { signed_in }
import ./answers
import ./main { play_on }
import ./participants { case_named }
import ./plan { headline, suggested }
import ./reports { standing_of }
import ./retirement { day }

with scenarios, test_tabs

// A scene wrote these with the layout in saved/0001, whose reports don't say what was tried. It
// opened the portal with a cutoff of March 3. Ann ticked everything, got stuck on the call, was
// granted until March 10, and reported that “Email link” worked.
const state_0: [u8] = embed "../test/old_data/state.0"
const state_1: [u8] = embed "../test/old_data/state.1"
const state_end: [u8] = embed "../test/old_data/state.end"

test "a report that doesn't say what was tried has to be made again, and all else is kept" {
  files: [(Str, [u8])] = [
    ("data/state.0", state_0),
    ("data/state.1", state_1),
    ("data/state.end", state_end),
  ]
  play_on(files, () => {
    (team, ann) = (signed_in("admin"), signed_in("ann"))
    asked = ann.send(Server.answers.questions())
    expect asked.ticked.size == 3 and asked.ticked == asked.abilities.map(it => it.id)
    row = case_named(team, "ann")
    expect (row.standing, row.last_day, row.need) == (:ready, day("2027-03-10"), :running_out)
    expect team.open_tab("/participants/{row.id}").texts(css(".lapse")) == [
      "“Email link” worked, but the report doesn't say which steps it had, so they need to try it again",
    ]

    tab = ann.open_tab("/")
    expect headline(tab) == "2 methods suit you"
    expect suggested(tab) == ["Email link", "Text message"]
    expect tab.texts(css(".stuck-steps li")) == ["Answer a call It froze Try again"]
    expect tab.texts(css(".lapse")) == [
      "You told us that “Email link” worked, but we didn't record which steps it had then, so we don't count you as moved. Please try it again, and tell us how it went.",
    ]

    tab.click("It worked: Email link")
    tab.click("Yes, I got in")
    kill()
    start([])
    expect standing_of(ann) == :moved
  })
}
