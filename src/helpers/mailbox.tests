// Running a round, and reading the notices that it sends.
import test_tabs { css }
import server/scenarios { Checkpoint, OutgoingCall, TestClient, checkpoint, wait }
import ../letters { kinds_in }
import ../notices
import ../state { NewsKind }
import ./team { case_named }

// Presses “Send now” and lets the round finish. The result is from just before.
pub fn run_round(team: TestClient) -> Checkpoint {
  since = checkpoint()
  team.send(Server.notices.send_now())
  wait(5s)
  since
}

pub fn notices_to(name: Str, since: Checkpoint) -> List<OutgoingCall> {
  mails = since.outgoing_calls("MAIL {name}@example.com")
  mails.filter(it => it.header("subject") == letters.subject)
}

// The kinds of news in each notice that they've had.
pub fn told(name: Str, since: Checkpoint) -> List<List<NewsKind>> {
  notices_to(name, since).map(it => kinds_in(it.body))
}

pub fn mail_count(since: Checkpoint) -> Int { since.outgoing_calls("MAIL").size }

// What the team's page for them says of their notices.
pub fn shown_notices(team: TestClient, name: Str) -> List<Text> {
  tab = team.open_tab("/participants/{case_named(team, name).id}")
  lines = tab.texts(css(".mailed p, .mailed li"))
  tab.close()
  lines
}
