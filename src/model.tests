// Runs generated actions on the server and on a plain model of NOTES.md, and compares all that the
// team and the participants are then told. The model calls none of the server's code.
import calls { Edit }
import csv
import time { Date }
import server/scenarios { TestClient, checkpoint, kill, set_peer, start, wait }
import ./answers
import ./assessment { Lapse }
import ./barriers
import ./deadlines { Need }
import ./extensions
import ./main { play }
import ./matching { Standing }
import ./methods { MethodDetails }
import ./notices
import ./overview
import ./participants
import ./people
import ./plan
import ./reach
import ./reports
import ./state { NewsKind }
import ./helpers/accounts { invite, joined }
import ./helpers/mailbox { run_round, told }
import ./helpers/participant { answer, report_setback, report_success }
import ./helpers/portals { Portal, open_portal }
import ./helpers/team {
  add_step, case_named, day, merge_steps, saved_step, set_cutoff, set_on_offer, set_step, set_steps,
}

with scenarios

// Zed is only ever invited.
type Who = ann | bo | zed

table Skill | wording: Str {
  see       | "See"
  hear      | "Hear"
  speak     | "Speak"
}

table Task | text: Str          | first_demands: List<Skill> {
  puzzle   | "Solve the puzzle" | [:see]
  call     | "Answer a call"    | [:hear, :speak]
  code     | "Type the code"    | []
}

table Way      | title: Str     | first_tasks: List<Task> {
  phone_call   | "Phone call"   | [:call, :code]
  text_message | "Text message" | [:puzzle, :code]
  email_link   | "Email link"   | [:puzzle]
}

// Days count from the scene's first. These fall on each side of the 14 days' warning.
table Day    | number: Int {
  tomorrow   | 1
  fortnight  | 14
  just_after | 15
  later      | 60
}

// Answering just one question leaves the others as if they'd been added since.
type OwnAction =
  | tick(see: Bool, hear: Bool, speak: Bool)
  | answer_one(Skill, Bool)
  | succeed(Way)
  | take_back
  | get_stuck(Way, Task)
  | try_again(Task)
  | ask
  | stop_asking
  | delete_all

// Giving a task or a demand that's already there moves it to the end. After a merge, the team
// writes the duplicate again as a new step that's in no method, so there are always three.
type Revision =
  | give_task(Way, Task, Bool)
  | give_demand(Task, Skill, Bool)
  | rename(Way)
  | reword(Task)
  | merge(duplicate: Task, kept: Task)

type Action =
  | by_ann(OwnAction)
  | by_bo(OwnAction)
  | grant(Who, Day)
  | move_cutoff(Day)
  | offer(Way, Bool)
  | revise(Revision)
  | put_bo_on_team(Bool)
  | invite_zed
  | withdraw_zed
  | disable_zed(Bool)
  | turn_notices(is_on: Bool)
  | send_now
  | set_relay(is_up: Bool)
  | pass_day
  | crash

// One thing that a way asks of someone: to do a task at all, or to use a skill in it.
type Part = doing(Task) | using(Task, Skill)

data Report { number: Int, way: Way, day: Int, parts: List<Part> }

// A task as it was when someone got stuck on it.
data Snag { number: Int, task: Task, text: Text, demands: Set<Skill> }

// News of kinds 3 to 6.
type Item = report(Int) | way(Way) | question | snag(Int)

// `warnings` has last days with 14 or 3, and `notices` has the kinds of each that they've had.
data Mailed {
  last_day: Int? = none,
  warnings: List<(Int, Int)> = [],
  items: List<Item> = [],
  notices: List<List<NewsKind>> = [],
  kinds_on_record: List<NewsKind> = [],
  has_failed: Bool = false,
}

data Told {
  answers: Map<Skill, Bool> = Map(),
  stuck_on: List<Snag> = [],
  success: Report? = none,
  asked_past: Int? = none,
}

data Person {
  who: Who,
  has_account: Bool = true,
  is_aside: Bool = false,  // on the team, or disabled
  extension: Int? = none,
  told: Told = Told {},
  mailed: Mailed = Mailed {},
}

data Model {
  people: List<Person>,
  offered: List<Way>,
  task_lists: List<List<Task>>,     // by Way
  demand_lists: List<List<Skill>>,  // by Task
  titles: List<Text>,               // by Way
  texts: List<Text>,                // by Task
  cutoff: Int,
  today: Int = 0,
  report_count: Int = 0,
  are_notices_on: Bool = false,
  is_relay_up: Bool = true,
  sent_and_failed: (Int, Int)? = none,
}

fn date(number: Int) -> Date {
  day("2027-03-01").plus_days(number) else panic("that's a date")
}

fn Person.is_counted(self) -> Bool { @has_account and not @is_aside }

fn Told.is_stuck_on(self, task: Task) -> Bool { @stuck_on.any(snag => snag.task == task) }

fn Model.tasks(self, way: Way) -> [Task] { @task_lists[Int(way)] }

fn Model.demands(self, task: Task) -> [Skill] { @demand_lists[Int(task)] }

fn Model.parts(self, way: Way) -> List<Part> {
  @tasks(way).map(task => Part.doing(task))
    + @tasks(way).flat_map(task => @demands(task).map(skill => Part.using(task, skill)))
}

fn Model.can(self, told: Told, task: Task) -> Bool {
  not told.is_stuck_on(task) and @demands(task).all(it => told.answers.get(it) == true)
}

fn Model.cannot(self, told: Told, task: Task) -> Bool {
  told.is_stuck_on(task) or @demands(task).any(it => told.answers.get(it) == false)
}

fn Model.suggested(self, person: Person) -> List<Way> {
  Way.all.filter(way => @offered.has(way) and @tasks(way).all(task => @can(person.told, task)))
}

// Their report, if it counts.
fn Model.move(self, person: Person) -> Report? {
  report = try person.told.success
  is_tried = @parts(report.way).all(part => report.parts.has(part))
  if is_tried and @suggested(person).has(report.way) { report } else { none }
}

fn Model.lapse(self, person: Person) -> Lapse? {
  report = try person.told.success
  if @move(person) is not none { return none }
  if not @suggested(person).has(report.way) { return :lost_method }
  changed = @tasks(report.way).filter(task => {
    not report.parts.has(:doing(task))
      or @demands(task).any(skill => not report.parts.has(:using(task, skill)))
  })

  :changed(@titles[Int(report.way)], changed.map(task => copy @texts[Int(task)]))
}

fn Model.to_retry(self, person: Person) -> Way? {
  way = (try person.told.success).way
  if @move(person) is none and @suggested(person).has(way) { way } else { none }
}

fn Model.standing(self, person: Person) -> Standing {
  if @move(person) is not none { return :moved }
  if not @suggested(person).is_empty() { return :ready }
  is_stuck = @offered.all(way => @tasks(way).any(task => @cannot(person.told, task)))
  if is_stuck { :stuck } else { :unanswered }
}

fn Model.has_open_question(self, person: Person) -> Bool {
  @standing(person) == :unanswered and person.told.answers.size > 0
}

fn Model.last_day(self, person: Person) -> Int { max(@cutoff, person.extension else 0) }

fn Model.need(self, person: Person) -> Need? {
  last_day = @last_day(person)
  if @standing(person) == :moved { return none }
  if last_day < @today { return :overdue }
  if person.told.asked_past is some(past) and last_day <= past { return :asked }
  if @standing(person) == :stuck and last_day == @cutoff { return :no_method }
  if @has_open_question(person) and last_day == @cutoff { return :open_question }
  if last_day <= @today + 14 { :running_out } else { none }
}

fn Model.undoes_report(self, told: Told, stuck_on: Task) -> Bool {
  told.success is some(report)
    and (report.parts.has(:doing(stuck_on)) or @tasks(report.way).has(stuck_on))
}

// Returns whether the server should accept the action.
fn Model.act_as(edit self, who: Who, action: OwnAction) -> Bool {
  person = copy @people[Int(who)]
  if person.is_aside { return false }
  var told = copy person.told
  match action {
    :tick(see, hear, speak) =>
      told.answers = Map.of(Skill.all, it => (it, skills(see, hear, speak).has(it)))
    :answer_one(skill, is_ticked) => told.answers[skill] = is_ticked
    :succeed(way) => {
      if not @suggested(person).has(way) { return false }
      @report_count += 1
      told.success = Report { number: @report_count, way, day: @today, parts: @parts(way) }
    }
    :take_back => told.success = none
    :get_stuck(way, task) => {
      if not (@suggested(person).has(way) and @tasks(way).has(task)) { return false }
      if @undoes_report(told, task) { told.success = none }
      @report_count += 1
      told.stuck_on.push(Snag {
        number: @report_count,
        task,
        text: @texts[Int(task)],
        demands: Set.of(@demands(task)),
      })
    }
    :try_again(task) => {
      if told.is_stuck_on(task) and @undoes_report(told, task) { told.success = none }
      told.stuck_on.retain(it => it.task != task)
    }
    :ask => {
      if @standing(person) == :moved { return false }
      told.asked_past = @last_day(person)
    }
    :stop_asking => told.asked_past = none
    :delete_all => {
      told = Told {}
      edit mailed = @people[Int(who)].mailed
      mailed.items.clear()
      mailed.kinds_on_record.retain(kind => kind is :last_day | :running_out)
    }
  }

  @people[Int(who)].told = told
  true
}

fn Model.revise(edit self, revision: Revision) -> Bool {
  match revision {
    :give_task(way, task, is_given) => {
      tasks = given(@tasks(way), task, is_given)
      if tasks.is_empty() and @offered.has(way) { return false }
      @task_lists[Int(way)] = tasks
    }
    :give_demand(task, skill, is_given) =>
      @demand_lists[Int(task)] = given(@demands(task), skill, is_given)
    :rename(way) => @titles[Int(way)].add("!")
    :reword(task) => @texts[Int(task)].add("!")
    :merge(duplicate, kept) => {
      if duplicate == kept { return false }
      @merge(duplicate, kept)
    }
  }

  true
}

// They were one task all along, so this rewrites history.
fn Model.merge(edit self, duplicate: Task, kept: Task) {
  for edit tasks in @task_lists {
    var merged = List<Task>()
    for task in tasks.map(it => if it == duplicate { kept } else { it }) {
      if not merged.has(task) { merged.push(task) }
    }

    tasks = merged
  }

  for edit person in @people {
    if edit person.told.success is some(report) {
      report.parts = report.parts.map(part => match part {
        :doing(task) if task == duplicate => Part.doing(kept)
        :using(task, skill) if task == duplicate => Part.using(kept, skill)
        else => part
      })
    }

    for edit snag in person.told.stuck_on {
      if snag.task != duplicate { continue }
      snag.task = kept
      demands = Set.of(@demand_lists[Int(duplicate)])
      if snag.text == @texts[Int(duplicate)] and snag.demands == demands {
        snag.text = @texts[Int(kept)]
        snag.demands = Set.of(@demand_lists[Int(kept)])
      }
    }
  }
}

fn Model.true_items(self, person: Person) -> List<Item> {
  var items = @suggested(person).map(way => Item.way(way))
  if person.told.success is some(report) and @move(person) is none {
    items.push(:report(report.number))
  }

  if @has_open_question(person) { items.push(:question) }
  for snag in person.told.stuck_on {
    is_same = snag.text == @texts[Int(snag.task)] and snag.demands == Set.of(@demands(snag.task))
    if not is_same and @offered.any(way => @tasks(way).has(snag.task)) {
      items.push(:snag(snag.number))
    }
  }

  items
}

fn Model.run_round(edit self) {
  var sent = 0, failed = 0
  for person in @people.filter(it => it.is_counted()) {
    (items, last_day) = (@true_items(person), @last_day(person))
    is_moved = @standing(person) == :moved
    warnings = [14, 3].filter(it => 0 <= last_day - @today <= it).map(it => (last_day, it))
    edit mailed = @people[Int(person.who)].mailed
    mailed.items.retain(item => items.has(item))

    fresh = items.filter(item => not mailed.items.has(item))
    var kinds = List<NewsKind>()
    if last_day >= @today and mailed.last_day != last_day { kinds.push(:last_day) }
    if warnings.any(it => not mailed.warnings.has(it)) { kinds.push(:running_out) }
    if fresh.any(it => it is :report(_)) { kinds.push(:lapsed_report) }
    if fresh.any(it => it is :way(_)) { kinds.push(:suggested_method) }
    if fresh.has(:question) { kinds.push(:open_question) }
    if fresh.any(it => it is :snag(_)) { kinds.push(:changed_step) }
    if is_moved or kinds.is_empty() { continue }

    mailed.has_failed = not @is_relay_up
    if mailed.has_failed {
      failed += 1
      continue
    }

    sent += 1
    mailed.last_day = last_day
    mailed.warnings += warnings
    mailed.items = items
    mailed.notices.push(kinds)
    mailed.kinds_on_record = kinds
  }

  @sent_and_failed = (sent, failed)
}

fn Model.act(edit self, action: Action) -> Bool {
  zed = copy @people[Int(Who.zed)]
  match action {
    :by_ann(own) => return @act_as(:ann, own)
    :by_bo(own) => return @act_as(:bo, own)
    :grant(who, until) => {
      person = copy @people[Int(who)]
      is_longer = until.number > @last_day(person) and until.number >= @today
      if not (person.is_counted() and is_longer) { return false }
      @people[Int(who)].extension = until.number
    }
    :move_cutoff(to) => {
      if to.number < @today and to.number != @cutoff { return false }
      @cutoff = to.number
    }
    :offer(way, is_offered) => {
      if is_offered and @tasks(way).is_empty() { return false }
      @offered.retain(it => it != way)
      if is_offered { @offered.push(way) }
    }
    :revise(revision) => return @revise(revision)
    :put_bo_on_team(is_on) => @people[Int(Who.bo)].is_aside = is_on
    :invite_zed => {
      if zed.is_aside { return false }
      @people[Int(Who.zed)].has_account = true
    }
    :withdraw_zed => {
      if not zed.has_account or zed.extension is not none { return false }
      @people[Int(Who.zed)] = Person {
        who: :zed,
        has_account: false,
        mailed: Mailed { notices: zed.mailed.notices },
      }
    }
    :disable_zed(is_disabled) => {
      if not zed.has_account { return false }
      @people[Int(Who.zed)].is_aside = is_disabled
    }
    :turn_notices(is_on) => @are_notices_on = is_on
    :send_now => {
      if not @are_notices_on { return false }
      @run_round()
    }
    :set_relay(is_up) => @is_relay_up = is_up
    :pass_day => {
      @today += 1
      if @are_notices_on { @run_round() }
    }
    :crash => {}
  }

  true
}

fn given<T: Equal + Copy + Owned>(items: [T], item: T, is_given: Bool) -> List<T> {
  var changed = items.filter(it => it != item)
  if is_given { changed.push(item) }
  changed
}

fn skills(see: Bool, hear: Bool, speak: Bool) -> List<Skill> {
  Skill.all.filter(skill => [see, hear, speak][Int(skill)])
}

fn Skill.id(self, portal: Portal) -> Str {
  match self {
    :see => portal.see
    :hear => portal.hear
    :speak => portal.speak
  }
}

fn Way.id(self, portal: Portal) -> Str {
  match self {
    :phone_call => portal.phone_call
    :text_message => portal.text_message
    :email_link => portal.email_link
  }
}

fn Task.id(self, portal: Portal) -> Str {
  match self {
    :puzzle => portal.puzzle_step
    :call => portal.call_step
    :code => portal.code_step
  }
}

fn send_own(portal: Portal, client: TestClient, action: OwnAction) {
  match action {
    :tick(see, hear, speak) => answer(client, skills(see, hear, speak).map(it => it.wording))
    :answer_one(skill, is_ticked) => {
      (id, was) = (Text(skill.id(portal)), client.send(Server.answers.questions()).ticked)
      _ = client.send(Server.answers.save([copy id], Edit.of(was, given(was, id, is_ticked))))
    }
    :succeed(way) => report_success(portal.team, client, way.id(portal))
    :take_back => client.send(Server.reports.stopped_working())
    :get_stuck(way, task) => report_setback(portal.team, client, way.id(portal), task.id(portal))
    :try_again(task) => client.send(Server.reports.try_again(task.id(portal)))
    :ask => client.send(Server.plan.ask_for_time(""))
    :stop_asking => client.send(Server.plan.withdraw_request())
    :delete_all => client.send(Server.answers.delete_all())
  }
}

fn send_revision(edit portal: Portal, revision: Revision) {
  team = portal.team
  match revision {
    :give_task(way, task, is_given) => {
      was = team.send(Server.methods.details(way.id(portal)))
      set_steps(team, way.id(portal), given(was.step_ids, Text(task.id(portal)), is_given))
    }
    :give_demand(task, skill, is_given) => {
      was = saved_step(team, task.id(portal))
      set_step(team, was.id, was.text, given(was.demands, Text(skill.id(portal)), is_given))
    }
    :rename(way) => {
      was = team.send(Server.methods.details(way.id(portal)))
      now = MethodDetails { ..was, name: "{was.name}!", summary: "{was.summary}!" }
      _ = team.send(Server.methods.update(way.id(portal), Edit.of(was, now)))
    }
    :reword(task) => {
      was = saved_step(team, task.id(portal))
      set_step(team, was.id, "{was.text}!", was.demands)
    }
    :merge(duplicate, kept) => {
      was = saved_step(team, duplicate.id(portal))
      merge_steps(team, was.id, kept.id(portal))
      id = add_step(team, was.text, was.demands)
      match duplicate {
        :puzzle => portal.puzzle_step = id
        :call => portal.call_step = id
        :code => portal.code_step = id
      }
    }
  }
}

// `ids` has each person's account, which for Zed changes when he's invited afresh.
fn send(edit portal: Portal, clients: [TestClient], edit ids: List<Text>, action: Action) {
  team = portal.team
  match action {
    :by_ann(own) => send_own(portal, clients[0], own)
    :by_bo(own) => send_own(portal, clients[1], own)
    :grant(who, until) => {
      _ = team.send(Server.extensions.grant([copy ids[Int(who)]], date(until.number)))
    }
    :move_cutoff(to) => set_cutoff(team, "{date(to.number)}")
    :offer(way, is_offered) => set_on_offer(team, way.id(portal), is_offered)
    :revise(revision) => send_revision(edit portal, revision)
    :put_bo_on_team(is_on) =>
      team.send(Server.people.set_role(ids[1], if is_on { :staff } else { :member }))
    :invite_zed => ids[2] = invite(team, "zed").id
    :withdraw_zed => team.send(Server.people.withdraw(ids[2]))
    :disable_zed(is_disabled) => team.send(Server.people.set_disabled(ids[2], is_disabled))
    :turn_notices(is_on) => team.send(Server.notices.set_on(is_on))
    :send_now => _ = run_round(team)
    :set_relay(is_up) => set_peer("smtp", if is_up { :ok } else { :down }, optional: true)
    :pass_day => wait(24h + 5s)
    :crash => {
      kill()
      start([])
    }
  }
}

fn Model.compare_team(self, team: TestClient) {
  counted = @people.filter(person => person.is_counted())
  expect team.send(Server.participants.list())
      .map(row => (copy row.name, row.standing, row.last_day, row.need))
    == counted.map(it => (Text(it.who.name), @standing(it), some(date(@last_day(it))), @need(it)))

  expect team.send(Server.methods.list()).map(it => it.method.steps.map(step => Text(step.text)))
    == Way.all.map(way => @tasks(way).map(task => copy @texts[Int(task)]))

  blocking = Task.all
    .filter(task => @offered.any(way => @tasks(way).has(task)))
    .map(task => (copy @texts[Int(task)], Int(counted.count(it => @cannot(it.told, task)))))
    .filter(it => it.1 > 0)
  ranked = team.send(Server.barriers.list()).ranked
  expect ranked.map(it => (Text(it.tally.step.text), it.tally.blocked)).sorted()
    == blocking.sorted()
  expect ranked.all(it => it.rank == 1 + blocking.count(other => other.1 > it.tally.blocked))

  summary = team.send(Server.overview.summary())
  expect summary.needing_count == counted.count(person => @need(person) is not none)
  expect summary.shares.map(share => share.count)
    == Standing.all.map(standing => Int(counted.count(person => @standing(person) == standing)))

  expect team.send(Server.reach.of_methods()).map(it => it.moved)
    == Way.all.map(way => Int(counted.count(person => @move(person)?.way == way)))

  expect team.send(Server.notices.status()).last_round.map(it => (it.sent, it.failed))
    == @sent_and_failed

  // An extension has to be here whatever has become of its holder's account.
  extended = @people.filter(person => @last_day(person) > @cutoff)
  expect csv.rows(team.get("/extensions.csv").body, ',')[1..].map(cells => cells.join(" "))
    == extended.map(it => "{it.who.name} {it.who.name}@example.com {date(@last_day(it))}")
}

fn Model.compare_plan(self, portal: Portal, person: Person, client: TestClient) {
  mine = client.send(Server.plan.mine())
  expect (mine is none) == person.is_aside
  if mine is some(shown) {
    expect shown.assessment.suggested.map(it => Text(it.name))
      == @suggested(person).map(way => copy @titles[Int(way)])
    expect shown.assessment.standing == @standing(person)
    expect shown.assessment.move.map(it => (copy it.method_name, it.day))
      == @move(person).map(it => (copy @titles[Int(it.way)], date(it.day)))
    expect shown.assessment.lapse == @lapse(person)
    expect shown.assessment.retry_id == @to_retry(person).map(way => Text(way.id(portal)))
    expect shown.timing?.last_day == date(@last_day(person))
  }
}

fn run_both(actions: [Action]) {
  play(() => {
    var portal = open_portal()
    clients = [joined("ann"), joined("bo")]
    _ = invite(portal.team, "zed")
    set_cutoff(portal.team, "{date(Day.fortnight.number)}")
    var ids = Who.all.map(who => copy case_named(portal.team, who.name).id)
    var model = Model {
      people: Who.all.map(who => Person { who }),
      offered: Way.all,
      task_lists: Way.all.map(way => way.first_tasks),
      demand_lists: Task.all.map(task => task.first_demands),
      titles: Way.all.map(way => Text(way.title)),
      texts: Task.all.map(task => Text(task.text)),
      cutoff: Day.fortnight.number,
    }

    since = checkpoint()

    // Ann starts with every method, or most of her generated reports would be refused.
    for action in [Action.by_ann(:tick(true, true, true))] + actions {
      if model.act(action) {
        send(edit portal, clients, edit ids, action)
      } else {
        expect send(edit portal, clients, edit ids, action) fails e
          and e.kind is :invalid | :forbidden | :not_found
      }

      model.compare_team(portal.team)
      for i, client in clients { model.compare_plan(portal, model.people[i], client) }
      for i, person in model.people {
        expect told(person.who.name, since) == person.mailed.notices
        shown = portal.team.send(Server.notices.last_mailed(ids[i]))
        expect shown.kinds == person.mailed.kinds_on_record
        expect shown.has_failed == person.mailed.has_failed
      }
    }
  })
}

test "the server agrees with a plain model" (actions: [Action; 16]) {
  set_time_limit(5m)
  run_both(actions)
}

// Among all the actions, a report is seldom followed by an edit of its method. So here Ann has
// moved at the start, and Bo reports before each round of edits.
test "a report counts just while its method asks for nothing that wasn't tried" (
  first: Way,
  rounds: [(Way, [Revision; 3], OwnAction); 3],
) {
  set_time_limit(5m)
  var actions: List<Action> = [:by_bo(:tick(true, true, true)), :by_ann(:succeed(first)), :pass_day]
  for (way, revisions, own) in rounds {
    actions.push(:by_bo(:succeed(way)))
    actions.extend(revisions.map(revision => Action.revise(revision)))
    actions.push(:by_ann(own))
  }

  run_both(actions)
}

// Among all the actions, a round is rare too. So here one follows every few, and Ann starts with a
// report and a setback.
test "each round tells everyone just their news" (
  rounds: [(OwnAction, Revision, Action, Bool); 5],
) {
  set_time_limit(5m)
  var actions: List<Action> = [
    :turn_notices(true),
    :by_ann(:get_stuck(:phone_call, :call)),
    :by_ann(:succeed(:email_link)),
  ]

  for (own, revision, other, is_daily) in rounds {
    actions.extend([:by_ann(own), :revise(revision), other])
    actions.push(if is_daily { :pass_day } else { :send_now })
  }

  run_both(actions)
}

// Merges seldom meet a report or a setback either. Here Ann starts with a report, and Bo with two
// setbacks that he may have been told about.
test "merged steps were one step all along" (
  first: Way,
  rounds: [(Revision, Task, Task, OwnAction); 3],
) {
  set_time_limit(5m)
  var actions: List<Action> = [
    :turn_notices(true),
    :by_ann(:succeed(first)),
    :by_bo(:tick(true, true, true)),
    :by_bo(:get_stuck(:phone_call, :call)),
    :by_bo(:get_stuck(:email_link, :puzzle)),
  ]

  for (revision, duplicate, kept, own) in rounds {
    actions.extend([:revise(revision), :send_now, :revise(:merge(duplicate, kept)), :send_now])
    actions.extend([:by_ann(own), :by_bo(own)])
  }

  run_both(actions)
}

test "a merge mends a report that lapsed when one step was swapped for the other by hand" {
  run_both([
    :revise(:give_demand(:code, :see, true)),
    :by_ann(:succeed(:email_link)),
    :revise(:give_task(:email_link, :code, true)),
    :revise(:give_task(:email_link, :puzzle, false)),
    :pass_day,
    :revise(:merge(:puzzle, :code)),
    :by_ann(:get_stuck(:phone_call, :code)),
    :by_ann(:try_again(:code)),
  ])
}

test "someone with a question to answer is listed and told, until they have a method or time" {
  run_both([
    :turn_notices(true),
    :by_bo(:answer_one(:see, false)),
    :send_now,
    :grant(:bo, :just_after),
    :pass_day,
    :move_cutoff(:later),
    :by_bo(:answer_one(:hear, true)),
    :by_bo(:answer_one(:speak, true)),
    :send_now,
    :by_bo(:delete_all),
  ])
}

test "a step changes with which demands it has, however they came to be ticked" {
  (first, second) = (each(Skill.all), each(Skill.all))
  run_both([
    :turn_notices(true),
    :by_ann(:get_stuck(:phone_call, :call)),
    :revise(:give_demand(:call, first, true)),
    :send_now,
    :revise(:give_demand(:call, second, false)),
    :revise(:give_demand(:call, second, true)),
    :revise(:merge(:call, :code)),
    :send_now,
    :revise(:give_demand(:code, :see, true)),
    :send_now,
  ])
}

test "each setback is news of its own" {
  setback_and_edit: List<Action> = [
    :by_ann(:try_again(:code)),
    :by_ann(:get_stuck(:text_message, :code)),
    :revise(:reword(:code)),
    :send_now,
  ]

  run_both([Action.turn_notices(true)] + setback_and_edit + setback_and_edit + [Action.send_now])
}

test "nothing but “It worked” sets a success, or changes its method" {
  run_both([
    :by_ann(:get_stuck(:phone_call, :call)),
    :by_ann(:try_again(:call)),
    :by_ann(:succeed(:email_link)),
    :by_ann(:get_stuck(:phone_call, :code)),
    :by_ann(:try_again(:code)),
    :offer(:email_link, false),
    :by_ann(:tick(true, true, true)),
    :by_ann(:ask),
    :by_ann(:stop_asking),
    :offer(:email_link, true),
    :by_ann(:delete_all),
    :by_ann(:tick(true, true, true)),
  ])
}

test "trying a step again undoes just a success that the setback stood in the way of" {
  is_offered = each(true, false)
  run_both([
    :by_ann(:get_stuck(:phone_call, :call)),
    :by_ann(:get_stuck(:text_message, :code)),
    :by_ann(:succeed(:email_link)),
    :by_ann(:try_again(:call)),
    :offer(:email_link, is_offered),
    :revise(:give_task(:email_link, :code, true)),
    :by_ann(:try_again(:code)),
    :offer(:email_link, true),
    :by_ann(:succeed(:email_link)),
    :by_ann(:try_again(:code)),
  ])
}

test "an extension stays in the download, whatever is done to its holder's account" {
  run_both([
    :withdraw_zed,
    :invite_zed,
    :grant(:zed, :just_after),
    :grant(:bo, :later),
    :withdraw_zed,
    :invite_zed,
    :disable_zed(true),
    :withdraw_zed,
    :put_bo_on_team(true),
    :move_cutoff(:later),
    :move_cutoff(:tomorrow),
    :crash,
  ])
}
