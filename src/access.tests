import calls { Edit, Seen }
import server/access_test { Customer }
import server/scenarios { TestClient, anonymous }
import server/two_worlds
import ./common_methods
import ./extensions
import ./main { play }
import ./methods { MethodDetails }
import ./notices
import ./people
import ./plan
import ./reports
import ./steps { StepDetails }
import ./helpers/accounts { invited, joined, signed_in }
import ./helpers/participant { answer }
import ./helpers/portals { open_portal }
import ./helpers/team { add_step, day, seen_method, set_cutoff }

// This fails if a participant can see or change what's another's, or use what's only for the team.
// It finds each export by itself.
test "each route keeps users apart" with scenarios {
  set_time_limit(5m)
  access_test.run(play_with_portal, set_up_users, [
    :shared("/_calls/account/join"),
    :shared("/_calls/reset/*"),
  ])
}

// Each of the next tests plays a scene twice, changing only a secret, and fails if any route then
// sends an outsider something different.
test "a participant can't tell what another has answered, reported or asked" with scenarios {
  set_time_limit(5m)
  two_worlds.run(play, worlds => {
    portal = open_portal()
    set_cutoff(portal.team, "2027-06-30")
    (ann, (bo, _)) = (joined("ann"), invited("bo"))
    answer(bo, ["See", "Hear", "Speak"])
    email_link = seen_method(portal.team, portal.email_link)
    phone_call = seen_method(portal.team, portal.phone_call)
    _ = worlds.secretly(owner: ann, outsiders: [bo, anonymous()], () => {
      answer(ann, ["See", "Hear", "Speak"])
      ann.send(Server.plan.ask_for_time("I'm away"))
      ann.send(Server.reports.got_stuck(phone_call, portal.call_step, "Too quiet"))
      ann.post_call(Server.reports.worked(email_link))
    })

    for outsider in [bo, anonymous()] {
      _ = outsider.post_call(Server.reports.got_stuck(phone_call, portal.call_step, ""))
      _ = outsider.post_call(Server.reports.worked(email_link))
    }
  })
}

test "a participant can't tell that another has an extension" with scenarios {
  set_time_limit(5m)
  two_worlds.run(play_with_portal, worlds => {
    (team, (_, ann_id), (bo, _)) = (signed_in("admin"), invited("ann"), invited("bo"))
    answer(bo, ["See", "Hear", "Speak"])
    _ = worlds.secretly(owner: team, outsiders: [bo, anonymous()], () => {
      team.post_call(Server.extensions.grant([copy ann_id], day("2027-07-31")))
    })

    // A request saves the asker's last day, which mustn't be taken from anyone else's extension.
    _ = bo.send(Server.plan.mine())
    bo.send(Server.plan.ask_for_time("I'm away"))
    send_hard_writes(team, [bo, anonymous()], ann_id)
  })
}

// The proofs in secrecy.stet count the whole catalog as public, so they don't cover this.
test "a participant can't tell that there's a draft, or a step that only a draft has"
    with scenarios {
  set_time_limit(5m)
  two_worlds.run(play_with_portal, worlds => {
    (team, (bo, bo_id)) = (signed_in("admin"), invited("bo"))
    answer(bo, ["See", "Hear", "Speak"])
    _ = worlds.secretly(owner: team, outsiders: [bo, anonymous()], () => {
      step_ids: List<Text> = [add_step(team, "Read a letter", [])]
      team.post_call(Server.methods.add(MethodDetails { name: "Letter", summary: "", step_ids }))
    })

    send_hard_writes(team, [bo, anonymous()], bo_id)
  })
}

test "only staff can tell what a member's email address is" with scenarios {
  set_time_limit(5m)
  two_worlds.run(play_with_portal, worlds => {
    (admin, (bo, bo_id)) = (signed_in("admin"), invited("bo"))
    answer(bo, ["See", "Hear", "Speak"])
    _ = worlds.secretly_either(
      owner: admin,
      outsiders: [bo, anonymous()],
      () => admin.post_call(Server.people.invite("Ann", "ann@example.com", :member)),
      () => admin.post_call(Server.people.invite("Ann", "amy@example.com", :member)),
    )

    send_hard_writes(admin, [bo, anonymous()], bo_id)
  })
}

// A two-worlds test can't find arguments for these by itself.
fn send_hard_writes(team: TestClient, outsiders: [TestClient], person_id: Str) {
  step = team.send(Server.steps.list())[0].step
  other_step = team.send(Server.steps.list())[1].step
  method = Seen.of(team.send(Server.methods.list())[0].method)
  details = StepDetails { text: step.text, demands: step.demands }
  for outsider in outsiders {
    _ = outsider.post_call(Server.steps.update(step.id, Edit.of(details, details)))
    _ = outsider.post_call(Server.steps.merge(Seen.of(step), Seen.of(other_step)))
    _ = outsider.post_call(Server.extensions.grant([person_id], day("2027-07-31")))
    _ = outsider.post_call(Server.reports.worked(method))
    _ = outsider.post_call(Server.reports.got_stuck(method, method.value.steps[0].id, ""))
    _ = outsider.post_call(Server.common_methods.add())
    _ = outsider.post_call(Server.notices.send_now())
  }
}

const only_for_the_team = """
  /extensions.csv /_calls/abilities/* /_calls/barriers/* /_calls/common_methods/*
  /_calls/extensions/* /_calls/methods/* /_calls/notices/* /_calls/overview/*
  /_calls/participants/* /_calls/people/* /_calls/reach/* /_calls/retirement/* /_calls/steps/*
  """

// This lists what staff may use after `except`, so that a route that's added later is refused too.
const only_for_admins = """
  /_calls/people/* except /_calls/people/list /_calls/people/invite /_calls/people/withdraw
  /_calls/people/set_disabled
  """

fn play_with_portal(scene: fn()) {
  play(() => {
    set_cutoff(open_portal().team, "2027-06-30")
    scene()
  })
}

// This is called for each of two participants, on one server.
fn set_up_users(name: Str) -> Customer {
  (user, signed_out, admin) = (joined(name), joined("old-{name}"), signed_in("admin"))
  expect signed_out.post("/_calls/sign_out", "").status() == 204
  ((clerk, _), (leaver, leaver_id)) =
    (invited("clerk-{name}", :staff), invited("left-{name}", :staff))
  take_part(admin, user, name)
  Customer {
    people: [user],
    staff: [copy admin, copy clerk],  // They may see every participant's data.
    staff_only: [only_for_the_team],
    refused: [(signed_out, "/_calls/account/my_name"), (clerk, only_for_admins)],
    leavers: [(leaver, admin.new_call(Server.people.set_disabled(leaver_id, true)))],
  }
}

// Has a participant do each thing that they can, with their name in what they write.
fn take_part(team: TestClient, person: TestClient, name: Str) {
  methods = team.send(Server.methods.list()).map(listed => listed.method)
  answer(person, ["See", "Hear", "Speak"])
  person.send(Server.plan.ask_for_time("{name} is away"))
  person.send(Server.reports.got_stuck(Seen.of(methods[0]), methods[0].steps[0].id, "{name} tried"))
  person.send(Server.reports.worked(Seen.of(methods[2])))
}
