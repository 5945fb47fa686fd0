import tasks
import test_tabs { css }
import server/scenarios { wait }
import ./main { play }
import ./participants
import ./people
import ./plan
import ./helpers/accounts { invite, invited, joined, signed_in }
import ./helpers/participant { joined_who_can, report_success }
import ./helpers/portals { add_five_people, open_portal }
import ./helpers/team { case_named, day, extend, set_cutoff }

with scenarios

test "someone with no method is listed until the team extends them, which they see" with test_tabs {
  play(() => {
    portal = open_portal()
    (cy, _) = (joined_who_can("cy", []), joined_who_can("bo", ["See"]))
    set_cutoff(portal.team, "2027-06-30")
    tab = portal.team.open_tab("/extensions")
    expect tab.texts(css("#needing tbody tr"))
      == ["cy cy@example.com No method suits them No method Jun 30, 2027"]

    tab.click("cy")
    tab.click("Grant an extension")
    tab.type("Their new last day", "2027-09-30")
    tab.click("Grant")
    tab.click("Extensions")
    expect tab.texts(css("h2")) == ["Need an extension (0)", "Granted (1)"]
    expect tab.texts(css("#granted tbody tr"))
      == ["cy cy@example.com No method Sep 30, 2027 Extended"]
    expect cy.open_tab("/", browser: "cy").texts(css(".deadline p")) == [
      "You can use “Grid card” until September 30, 2027.",
      "213 days left. That includes your extension.",
    ]
  })
}

test "near the cutoff everyone who hasn't moved is listed, and several are extended at once"
    with test_tabs {
  play(() => {
    portal = open_portal()
    add_five_people(portal)
    set_cutoff(portal.team, "2027-03-15")
    tab = portal.team.open_tab("/extensions")
    expect tab.texts(css("#needing tbody a")) == ["cy", "bo", "di", "ed"]
    tab.click("Select cy")
    tab.click("Select di")
    tab.click("Extend those ticked")
    tab.type("Their new last day", "2027-05-01")
    tab.click("Grant")
    expect tab.is_visible("2 people have more time.")
    expect tab.texts(css("#needing tbody a")) == ["bo", "ed"]
    expect tab.texts(css("#granted tbody a")) == ["cy", "di"]
  })
}

test "someone is listed from 14 days before their last day, and is overdue the day after it" {
  play(() => {
    (team, _) = (open_portal().team, joined("ann"))
    set_cutoff(team, "2027-03-16")
    expect case_named(team, "ann").need is none
    wait(24h)
    expect case_named(team, "ann").need == :running_out

    set_cutoff(team, "2027-03-02")
    extend(team, "ann", "2027-03-03")
    wait(24h)
    expect case_named(team, "ann").need == :running_out
    wait(24h)
    expect case_named(team, "ann").need == :overdue
  })
}

test "an extension that the cutoff overtakes no longer covers someone with no method" {
  play(() => {
    team = open_portal().team
    _ = joined_who_can("cy", [])
    set_cutoff(team, "2027-04-01")
    extend(team, "cy", "2027-05-01")
    set_cutoff(team, "2027-06-01")
    row = case_named(team, "cy")
    expect row.need == :no_method and row.last_day == day("2027-06-01") and not row.is_extended
  })
}

test "an extension that makes no sense is refused, with the reason" {
  play(() => {
    (team, _) = (open_portal().team, joined("ann"))
    expect extend(team, "ann", "2027-05-01") fails e and e.message == "Set the cutoff first."
    set_cutoff(team, "2027-03-01")
    expect extend(team, "ann", "2027-03-01") fails e and e.message.contains("after the cutoff")
    wait(48h)
    expect extend(team, "ann", "2027-03-02") fails e and e.message == "That day has passed."
    expect extend(team, "ann", "2028-03-04") fails e and e.message.contains("at most a year")
    extend(team, "ann", "2028-03-03")
    expect extend(team, "ann", "2027-05-01") fails e and e.message.contains("never shortened")
    expect team.send(Server.extensions.grant(["nobody"], day("2027-05-01"))) fails e
      and e.message.contains("no longer a participant")
  })
}

test "when colleagues extend someone at the same time, the longest extension stands" {
  play(() => {
    (team, (_, id)) = (open_portal().team, invited("ann"))
    set_cutoff(team, "2027-04-01")
    colleagues = ["bo", "cy", "di"].map(name => invited(name, :staff).0)
    ends = ["2027-05-01", "2027-07-01", "2027-06-01"].map(text => day(text))
    simulate(only: [], () => {
      _ = tasks.map_index(
        3,
        i => colleagues[i].post_call(Server.extensions.grant([copy id], ends[i])),
      )
    })

    expect case_named(team, "ann").last_day == day("2027-07-01")
  })
}

test "a request for more time is listed with its reason, until the person has longer"
    with test_tabs {
  play(() => {
    (team, ann) = (open_portal().team, joined_who_can("ann", ["See"]))
    set_cutoff(team, "2027-06-30")
    tab = ann.open_tab("/", browser: "ann")
    tab.click("Ask for more time")
    tab.type("Anything that the team should know (optional)", "I'm in hospital")
    tab.click("Ask the team")
    expect team.open_tab("/extensions").texts(css("#needing tbody tr"))
      == ["ann ann@example.com Asked for more time “I'm in hospital” Has a method Jun 30, 2027"]

    tab.click("Withdraw my request")
    expect case_named(team, "ann").need is none

    // Each extension answers the request before it, and she can then ask again.
    for until in ["2027-07-31", "2027-08-31"] {
      ann.send(Server.plan.ask_for_time(""))
      expect case_named(team, "ann").need == :asked
      extend(team, "ann", until)
      expect case_named(team, "ann").need is none
      expect ann.send(Server.plan.mine())?.has_asked == false
    }
  })
}

test "nobody asks for time before there's a cutoff, or once they've moved" {
  play(() => {
    portal = open_portal()
    ann = joined_who_can("ann", ["See"])
    expect ann.send(Server.plan.ask_for_time("")) fails e and e.message.contains("no cutoff yet")
    set_cutoff(portal.team, "2027-03-01")
    ann.send(Server.plan.ask_for_time(""))
    report_success(portal.team, ann, portal.email_link)
    row = case_named(portal.team, "ann")
    expect row.need is none and row.request is none
    expect ann.send(Server.plan.ask_for_time("")) fails e and e.message.contains("you've moved")
  })
}

test "the team, and nobody else, can download who has an extension" {
  play(() => {
    (team, ann, _) = (open_portal().team, joined("ann"), joined("bo"))
    set_cutoff(team, "2027-04-01")
    extend(team, "ann", "2027-05-01")
    expect team.get("/extensions.csv").body
      == "\u{feff}Name,Email,Last day\r\n\"ann\",\"ann@example.com\",\"2027-05-01\"\r\n"
    expect ann.get("/extensions.csv").status() == 403
  })
}

test "someone who joins the team keeps their extension in the download" {
  play(() => {
    (team, (_, id)) = (open_portal().team, invited("ann"))
    set_cutoff(team, "2027-04-01")
    extend(team, "ann", "2027-05-01")
    team.send(Server.people.set_role(id, :staff))
    expect team.get("/extensions.csv").contains("2027-05-01")
  })
}

test "the download is still offered when the only holder has been disabled" with test_tabs {
  play(() => {
    (team, (_, id)) = (open_portal().team, invited("ann"))
    set_cutoff(team, "2027-04-01")
    extend(team, "ann", "2027-05-01")
    team.send(Server.people.set_disabled(id, true))
    tab = team.open_tab("/extensions")
    expect tab.is_visible("Download for the portal")
    expect tab.texts(css("#granted tbody tr"))
      == ["ann ann@example.com No longer a participant May 1, 2027 Extended"]
  })
}

type Fate = stays | is_disabled | joins_team | is_overtaken

test "the screen lists just those in the download, and offers it if there are any" with test_tabs {
  set_time_limit(2m)
  fates = [each(Fate.all), each(Fate.all)]
  play(() => {
    team = signed_in("admin")
    set_cutoff(team, "2027-04-01")
    for i, fate in fates {
      id = invite(team, "p{i}").id
      extend(team, "p{i}", if fate is :is_overtaken { "2027-04-15" } else { "2027-05-01" })
      if fate is :is_disabled { team.send(Server.people.set_disabled(id, true)) }
      if fate is :joins_team { team.send(Server.people.set_role(id, :staff)) }
    }

    set_cutoff(team, "2027-04-15")
    emails = csv.rows(team.get("/extensions.csv").body, ',')[1..].map(cells => copy cells[1])
    expect emails.size == fates.count(fate => fate is not :is_overtaken)
    tab = team.open_tab("/extensions")
    expect tab.texts(css("#granted .email")) == emails
    expect tab.is_visible("Granted ({emails.size})")
    expect tab.is_visible("Download for the portal") == not emails.is_empty()
  })
}

const zed_until_may = "\"Zed\",\"zed@example.com\",\"2027-05-01\""

test "an invitation can't be withdrawn once it has an extension, which outlasts disabling it"
    with test_tabs {
  play(() => {
    team = open_portal().team
    set_cutoff(team, "2027-04-01")
    id = invite(team, "Zed").id
    extend(team, "Zed", "2027-05-01")
    tab = team.open_tab("/people")
    tab.click("Change zed@example.com")
    tab.click("Withdraw the invitation")
    expect team.get("/extensions.csv").contains(zed_until_may)
    expect tab.screen().contains("Disable their account instead.")

    team.send(Server.people.set_disabled(id, true))
    expect team.get("/extensions.csv").contains(zed_until_may)
    team.send(Server.people.set_disabled(id, false))
    expect invite(team, "Zed").id == id
    expect case_named(team, "Zed").last_day == day("2027-05-01")
  })
}

test "an extension that the cutoff has overtaken is kept too, since the cutoff can move back" {
  play(() => {
    team = open_portal().team
    set_cutoff(team, "2027-04-01")
    id = invite(team, "Zed").id
    extend(team, "Zed", "2027-05-01")
    set_cutoff(team, "2027-06-01")
    expect team.send(Server.people.withdraw(id)) fails e and e.message.contains("an extension")
    set_cutoff(team, "2027-04-01")
    expect team.get("/extensions.csv").contains(zed_until_may)
  })
}

test "an invitation with no extension can be withdrawn, and then can't be given one" {
  play(() => {
    team = signed_in("admin")
    set_cutoff(team, "2027-04-01")
    id = invite(team, "Zed").id
    team.send(Server.people.withdraw(id))
    expect team.send(Server.participants.list()).is_empty()
    expect team.send(Server.extensions.grant([id], day("2027-05-01"))) fails e
      and e.message.contains("no longer a participant")
  })
}

test "when a grant races a withdrawal, just one goes through, and the download agrees" {
  play(() => {
    team = signed_in("admin")
    set_cutoff(team, "2027-04-01")
    id = invite(team, "Zed").id
    replies = simulate(only: [], () => {
      tasks.map_index(2, i => {
        if i == 0 { return team.post_call(Server.people.withdraw(id)) }
        team.post_call(Server.extensions.grant([copy id], day("2027-05-01")))
      })
    })

    (is_withdrawn, is_granted) = (replies[0].status() < 300, replies[1].status() < 300)
    expect is_withdrawn != is_granted
    expect team.get("/extensions.csv").contains(zed_until_may) == is_granted
  })
}
