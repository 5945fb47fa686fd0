import test_tabs { css }
import server/scenarios { wait }
import ./main { play }
import ./helpers/accounts { joined, signed_in }
import ./helpers/team { day, set_cutoff }

with scenarios

test "the team sets a cutoff, and participants see how long they have" with test_tabs {
  play(() => {
    tab = signed_in("admin").open_tab("/")
    tab.click("Set the cutoff")
    tab.type("The old method's name", "Grid card")
    tab.type("The last day that it works", "2027-02-28")
    tab.click("Save")
    expect tab.is_visible("That day has passed. Choose today or a later one.")
    tab.type("The last day that it works", "2027-03-02")
    tab.click("Save")
    expect tab.is_visible("Retiring “Grid card”")

    ann = joined("ann")
    shown = [
      ("You can use “Grid card” until March 2, 2027.", "1 day left."),
      ("You can use “Grid card” until March 2, 2027.", "Today is the last day."),
      ("Your last day to use “Grid card” was March 2, 2027.", "Ended 1 day ago."),
    ]

    tab.close()
    for (sentence, countdown) in shown {
      plan = ann.open_tab("/")
      expect plan.texts(css(".deadline p")) == [sentence, countdown]
      plan.close()
      wait(24h)
    }
  })
}

test "after the cutoff, its name can be corrected, but it can only move to a day that's to come" {
  play(() => {
    team = signed_in("admin")
    set_cutoff(team, "2027-03-01")
    wait(48h)
    set_cutoff(team, "2027-03-01", old_method: "Code card")
    expect set_cutoff(team, "2027-03-02") fails e and e.message.contains("That day has passed")
    set_cutoff(team, "2027-03-03")
  })
}

test "one person's cutoff doesn't overwrite another's that they haven't seen" {
  play(() => {
    team = signed_in("admin")
    set_cutoff(team, "2027-06-30")
    earlier = some(RetirementDetails { old_method: "Grid card", cutoff: day("2027-04-01") })
    expect team.send(Server.retirement.set(Edit.of(none, earlier))) fails e
      and e.code == "changed_elsewhere"
  })
}
