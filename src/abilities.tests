import test_tabs { css }
import server/scenarios
import ./main { play }
import ./helpers/accounts { joined, signed_in }

with scenarios

test "the team adds abilities, which are listed by topic, and deletes one" with test_tabs {
  play(() => {
    tab = signed_in("admin").open_tab("/abilities")
    expect tab.is_visible("No abilities yet")
    for (topic, wording) in [("hearing", "Hear a call"), ("seeing", "Read a picture")] {
      tab.click("Add an ability")
      tab.type("Topic", topic)
      tab.type("I can…", wording)
      tab.click("Add")
    }

    expect tab.texts(css("main h2")) == ["Seeing", "Hearing and speaking"]
    expect tab.texts(css("main li strong")) == ["Read a picture", "Hear a call"]
    tab.click("Delete Hear a call")
    tab.click("Delete")
    expect tab.texts(css("main li strong")) == ["Read a picture"]
  })
}

test "nobody is asked the same thing twice" {
  play(() => {
    team = signed_in("admin")
    _ = team.send(Server.abilities.add(:hearing, "Hear a call", ""))
    expect team.send(Server.abilities.add(:seeing, " hear a CALL", "")) fails e
      and e.message == "Participants are already asked that."
  })
}

test "a participant can't add an ability" {
  play(() => {
    expect joined("ann").send(Server.abilities.add(:hearing, "Hear a call", "")) fails e
      and e.kind is :forbidden
  })
}
