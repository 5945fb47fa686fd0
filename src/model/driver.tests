// Takes each action on the server and on the plain model, and compares all that the team and the
// participants are then told.
import calls { Edit }
import csv
import time { Date }
import server/scenarios { TestClient, checkpoint, kill, set_peer, start, wait }
import ../answers
import ../barriers
import ../extensions
import ../main { play }
import ../matching { Standing }
import ../methods { MethodDetails }
import ../notices
import ../overview
import ../participants
import ../people
import ../plan
import ../reach
import ../reports
import ../helpers/accounts { invite, joined }
import ../helpers/mailbox { run_round, told }
import ../helpers/participant { answer, report_setback, report_success }
import ../helpers/portals { Portal, open_portal }
import ../helpers/team {
  add_step, case_named, day, merge_steps, saved_step, set_cutoff, set_on_offer, set_step, set_steps,
}
import ./actions { Action, Day, OwnAction, Revision, Skill, Task, Way, Who, given, skills }
import ./plain { Model, Person }

fn date(number: Int) -> Date {
  day("2027-03-01").plus_days(number) else panic("that's a date")
}

fn Skill.id(self, portal: Portal) -> Str {
  match self {
    :see => portal.see
    :hear => portal.hear
    :speak => portal.speak
  }
}

fn Way.id(self, portal: Portal) -> Str {
  match self {
    :phone_call => portal.phone_call
    :text_message => portal.text_message
    :email_link => portal.email_link
  }
}

fn Task.id(self, portal: Portal) -> Str {
  match self {
    :puzzle => portal.puzzle_step
    :call => portal.call_step
    :code => portal.code_step
  }
}

fn send_own(portal: Portal, client: TestClient, action: OwnAction) {
  match action {
    :tick(see, hear, speak) => answer(client, skills(see, hear, speak).map(it => it.wording))
    :answer_one(skill, is_ticked) => {
      (id, was) = (Text(skill.id(portal)), client.send(Server.answers.questions()).ticked)
      _ = client.send(Server.answers.save([copy id], Edit.of(was, given(was, id, is_ticked))))
    }
    :succeed(way) => report_success(portal.team, client, way.id(portal))
    :take_back => client.send(Server.reports.stopped_working())
    :get_stuck(way, task) => report_setback(portal.team, client, way.id(portal), task.id(portal))
    :try_again(task) => client.send(Server.reports.try_again(task.id(portal)))
    :ask => client.send(Server.plan.ask_for_time(""))
    :stop_asking => client.send(Server.plan.withdraw_request())
    :delete_all => client.send(Server.answers.delete_all())
  }
}

fn send_revision(edit portal: Portal, revision: Revision) {
  team = portal.team
  match revision {
    :give_task(way, task, is_given) => {
      was = team.send(Server.methods.details(way.id(portal)))
      set_steps(team, way.id(portal), given(was.step_ids, Text(task.id(portal)), is_given))
    }
    :give_demand(task, skill, is_given) => {
      was = saved_step(team, task.id(portal))
      set_step(team, was.id, was.text, given(was.demands, Text(skill.id(portal)), is_given))
    }
    :rename(way) => {
      was = team.send(Server.methods.details(way.id(portal)))
      now = MethodDetails { ..was, name: "{was.name}!", summary: "{was.summary}!" }
      _ = team.send(Server.methods.update(way.id(portal), Edit.of(was, now)))
    }
    :reword(task) => {
      was = saved_step(team, task.id(portal))
      set_step(team, was.id, "{was.text}!", was.demands)
    }
    :merge(duplicate, kept) => {
      was = saved_step(team, duplicate.id(portal))
      merge_steps(team, was.id, kept.id(portal))
      id = add_step(team, was.text, was.demands)
      match duplicate {
        :puzzle => portal.puzzle_step = id
        :call => portal.call_step = id
        :code => portal.code_step = id
      }
    }
  }
}

// `ids` has each person's account, which for Zed changes when he's invited afresh.
fn send(edit portal: Portal, clients: [TestClient], edit ids: List<Text>, action: Action) {
  team = portal.team
  match action {
    :by_ann(own) => send_own(portal, clients[0], own)
    :by_bo(own) => send_own(portal, clients[1], own)
    :grant(who, until) => {
      _ = team.send(Server.extensions.grant([copy ids[Int(who)]], date(until.number)))
    }
    :move_cutoff(to) => set_cutoff(team, "{date(to.number)}")
    :offer(way, is_offered) => set_on_offer(team, way.id(portal), is_offered)
    :revise(revision) => send_revision(edit portal, revision)
    :put_bo_on_team(is_on) =>
      team.send(Server.people.set_role(ids[1], if is_on { :staff } else { :member }))
    :invite_zed => ids[2] = invite(team, "zed").id
    :withdraw_zed => team.send(Server.people.withdraw(ids[2]))
    :disable_zed(is_disabled) => team.send(Server.people.set_disabled(ids[2], is_disabled))
    :turn_notices(is_on) => team.send(Server.notices.set_on(is_on))
    :send_now => _ = run_round(team)
    :set_relay(is_up) => set_peer("smtp", if is_up { :ok } else { :down }, optional: true)
    :pass_day => wait(24h + 5s)
    :crash => {
      kill()
      start([])
    }
  }
}

fn Model.compare_team(self, team: TestClient) {
  counted = @people.filter(person => person.is_counted())
  expect team.send(Server.participants.list())
      .map(row => (copy row.name, row.standing, row.last_day, row.need))
    == counted.map(it => (Text(it.who.name), @standing(it), some(date(@last_day(it))), @need(it)))

  expect team.send(Server.methods.list()).map(it => it.method.steps.map(step => Text(step.text)))
    == Way.all.map(way => @tasks(way).map(task => copy @texts[Int(task)]))

  blocking = Task.all
    .filter(task => @offered.any(way => @tasks(way).has(task)))
    .map(task => (copy @texts[Int(task)], Int(counted.count(it => @cannot(it.told, task)))))
    .filter(it => it.1 > 0)
  ranked = team.send(Server.barriers.list()).ranked
  expect ranked.map(it => (Text(it.tally.step.text), it.tally.blocked)).sorted()
    == blocking.sorted()
  expect ranked.all(it => it.rank == 1 + blocking.count(other => other.1 > it.tally.blocked))

  summary = team.send(Server.overview.summary())
  expect summary.needing_count == counted.count(person => @need(person) is not none)
  expect summary.shares.map(share => share.count)
    == Standing.all.map(standing => Int(counted.count(person => @standing(person) == standing)))

  expect team.send(Server.reach.of_methods()).map(it => it.moved)
    == Way.all.map(way => Int(counted.count(person => @move(person)?.way == way)))

  expect team.send(Server.notices.status()).last_round.map(it => (it.sent, it.failed))
    == @sent_and_failed

  // An extension has to be here whatever has become of its holder's account.
  extended = @people.filter(person => @last_day(person) > @cutoff)
  expect csv.rows(team.get("/extensions.csv").body, ',')[1..].map(cells => cells.join(" "))
    == extended.map(it => "{it.who.name} {it.who.name}@example.com {date(@last_day(it))}")
}

fn Model.compare_plan(self, portal: Portal, person: Person, client: TestClient) {
  mine = client.send(Server.plan.mine())
  expect (mine is none) == person.is_aside
  if mine is some(shown) {
    expect shown.assessment.suggested.map(it => Text(it.name))
      == @suggested(person).map(way => copy @titles[Int(way)])
    expect shown.assessment.standing == @standing(person)
    expect shown.assessment.move.map(it => (copy it.method_name, it.day))
      == @move(person).map(it => (copy @titles[Int(it.way)], date(it.day)))
    expect shown.assessment.lapse == @lapse(person)
    expect shown.assessment.retry_id == @to_retry(person).map(way => Text(way.id(portal)))
    expect shown.timing?.last_day == date(@last_day(person))
  }
}

pub fn run_both(actions: [Action]) {
  play(() => {
    var portal = open_portal()
    clients = [joined("ann"), joined("bo")]
    _ = invite(portal.team, "zed")
    set_cutoff(portal.team, "{date(Day.fortnight.number)}")
    var ids = Who.all.map(who => copy case_named(portal.team, who.name).id)
    var model = Model {
      people: Who.all.map(who => Person { who }),
      offered: Way.all,
      task_lists: Way.all.map(way => way.first_tasks),
      demand_lists: Task.all.map(task => task.first_demands),
      titles: Way.all.map(way => Text(way.title)),
      texts: Task.all.map(task => Text(task.text)),
      cutoff: Day.fortnight.number,
    }

    since = checkpoint()

    // Ann starts with every method, or most of her generated reports would be refused.
    for action in [Action.by_ann(:tick(true, true, true))] + actions {
      if model.act(action) {
        send(edit portal, clients, edit ids, action)
      } else {
        expect send(edit portal, clients, edit ids, action) fails e
          and e.kind is :invalid | :forbidden | :not_found
      }

      model.compare_team(portal.team)
      for i, client in clients { model.compare_plan(portal, model.people[i], client) }
      for i, person in model.people {
        expect told(person.who.name, since) == person.mailed.notices
        shown = portal.team.send(Server.notices.last_mailed(ids[i]))
        expect shown.kinds == person.mailed.kinds_on_record
        expect shown.has_failed == person.mailed.has_failed
      }
    }
  })
}
