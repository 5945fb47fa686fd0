// Notices for people who haven't accepted their invitations.
import server/scenarios { set_peer, stored_rows, wait }
import ./account
import ./main { play }
import ./notices
import ./people
import ./helpers/accounts { accept, code_for, invite, invited, mailed_code, signed_in }
import ./helpers/mailbox { mail_count, notices_to, run_round, told }
import ./helpers/portals { mailing_portal }

with scenarios

test "an invitee gets a new invitation too, and those who aren't participants get nothing" {
  play(() => {
    team = mailing_portal().team
    team.send(Server.notices.set_on(false))
    old_code = code_for(invite(team, "flo"))
    team.send(Server.people.set_disabled(invited("gus").1, true))
    team.send(Server.people.set_role(invited("hal").1, :staff))
    wait(24h * 8)
    expect accept(old_code) fails _

    team.send(Server.notices.set_on(true))
    round = run_round(team)
    expect told("flo", round) == [[:last_day]] and mail_count(round) == 2
    expect notices_to("flo", round)[0].body.contains("a new invitation")

    // With no news, she gets no third invitation, which would end the second.
    code = mailed_code("flo", round)
    expect mail_count(run_round(team)) == 0
    accept(code)
    expect signed_in("flo").send(Server.account.my_name()) == "flo"
  })
}

test "a notice that fails leaves the old invitation working" {
  play(() => {
    team = mailing_portal().team
    code = code_for(invite(team, "flo"))
    set_peer("smtp", :down)
    _ = run_round(team)
    accept(code)
    expect signed_in("flo").send(Server.account.my_name()) == "flo"
  })
}

test "someone who accepts while their notice is on its way gets no other link" {
  play(() => {
    team = mailing_portal().team
    code = code_for(invite(team, "flo"))
    set_peer("smtp", :slow(30s))
    round = run_round(team)
    accept(code)
    wait(2m)
    expect told("flo", round) == [[:last_day]] and mail_count(round) == 1
  })
}

test "withdrawing an invitation leaves no record of its notices, even one that's on its way" {
  play(() => {
    team = mailing_portal().team
    flo = invite(team, "flo")
    _ = code_for(flo)
    set_peer("smtp", each(:ok, :slow(30s)))
    round = run_round(team)
    team.send(Server.people.withdraw(flo.id))
    wait(2m)
    expect told("flo", round) == [[:last_day]] and stored_rows("mail_records").is_empty()
  })
}
