// A slow, plain model of the rules. It calls none of the server's code, so one slip can't change
// both.
import ../assessment { Lapse }
import ../deadlines { Need }
import ../matching { Standing }
import ../state { NewsKind }
import ./actions { Action, OwnAction, Revision, Skill, Task, Way, Who, given, skills }

// One thing that a way asks of someone: to do a task at all, or to use a skill in it.
pub type Part = doing(Task) | using(Task, Skill)

pub data Report { number: Int, way: Way, day: Int, parts: List<Part> }

// A task as it was when someone got stuck on it.
pub data Snag { number: Int, task: Task, text: Text, demands: Set<Skill> }

// News of kinds 3 to 6.
pub type Item = report(Int) | way(Way) | question | snag(Int)

// `warnings` has last days with 14 or 3, and `notices` has the kinds of each that they've had.
pub data Mailed {
  last_day: Int? = none,
  warnings: List<(Int, Int)> = [],
  items: List<Item> = [],
  notices: List<List<NewsKind>> = [],
  kinds_on_record: List<NewsKind> = [],
  has_failed: Bool = false,
}

pub data Told {
  answers: Map<Skill, Bool> = Map(),
  stuck_on: List<Snag> = [],
  success: Report? = none,
  asked_past: Int? = none,
}

pub data Person {
  who: Who,
  has_account: Bool = true,
  is_aside: Bool = false,  // on the team, or disabled
  extension: Int? = none,
  told: Told = Told {},
  mailed: Mailed = Mailed {},
}

pub data Model {
  people: List<Person>,
  offered: List<Way>,
  task_lists: List<List<Task>>,     // by Way
  demand_lists: List<List<Skill>>,  // by Task
  titles: List<Text>,               // by Way
  texts: List<Text>,                // by Task
  cutoff: Int,
  today: Int = 0,
  report_count: Int = 0,
  are_notices_on: Bool = false,
  is_relay_up: Bool = true,
  sent_and_failed: (Int, Int)? = none,
}

pub fn Person.is_counted(self) -> Bool { @has_account and not @is_aside }

fn Told.is_stuck_on(self, task: Task) -> Bool { @stuck_on.any(snag => snag.task == task) }

pub fn Model.tasks(self, way: Way) -> [Task] { @task_lists[Int(way)] }

fn Model.demands(self, task: Task) -> [Skill] { @demand_lists[Int(task)] }

fn Model.parts(self, way: Way) -> List<Part> {
  @tasks(way).map(task => Part.doing(task))
    + @tasks(way).flat_map(task => @demands(task).map(skill => Part.using(task, skill)))
}

fn Model.can(self, told: Told, task: Task) -> Bool {
  not told.is_stuck_on(task) and @demands(task).all(it => told.answers.get(it) == true)
}

pub fn Model.cannot(self, told: Told, task: Task) -> Bool {
  told.is_stuck_on(task) or @demands(task).any(it => told.answers.get(it) == false)
}

pub fn Model.suggested(self, person: Person) -> List<Way> {
  Way.all.filter(way => @offered.has(way) and @tasks(way).all(task => @can(person.told, task)))
}

// Their report, if it counts.
pub fn Model.move(self, person: Person) -> Report? {
  report = try person.told.success
  is_tried = @parts(report.way).all(part => report.parts.has(part))
  if is_tried and @suggested(person).has(report.way) { report } else { none }
}

pub fn Model.lapse(self, person: Person) -> Lapse? {
  report = try person.told.success
  if @move(person) is not none { return none }
  if not @suggested(person).has(report.way) { return :lost_method }
  changed = @tasks(report.way).filter(task => {
    not report.parts.has(:doing(task))
      or @demands(task).any(skill => not report.parts.has(:using(task, skill)))
  })

  :changed(@titles[Int(report.way)], changed.map(task => copy @texts[Int(task)]))
}

pub fn Model.to_retry(self, person: Person) -> Way? {
  way = (try person.told.success).way
  if @move(person) is none and @suggested(person).has(way) { way } else { none }
}

pub fn Model.standing(self, person: Person) -> Standing {
  if @move(person) is not none { return :moved }
  if not @suggested(person).is_empty() { return :ready }
  is_stuck = @offered.all(way => @tasks(way).any(task => @cannot(person.told, task)))
  if is_stuck { :stuck } else { :unanswered }
}

fn Model.has_open_question(self, person: Person) -> Bool {
  @standing(person) == :unanswered and person.told.answers.size > 0
}

pub fn Model.last_day(self, person: Person) -> Int { max(@cutoff, person.extension else 0) }

pub fn Model.need(self, person: Person) -> Need? {
  last_day = @last_day(person)
  if @standing(person) == :moved { return none }
  if last_day < @today { return :overdue }
  if person.told.asked_past is some(past) and last_day <= past { return :asked }
  if @standing(person) == :stuck and last_day == @cutoff { return :no_method }
  if @has_open_question(person) and last_day == @cutoff { return :open_question }
  if last_day <= @today + 14 { :running_out } else { none }
}

fn Model.undoes_report(self, told: Told, stuck_on: Task) -> Bool {
  told.success is some(report)
    and (report.parts.has(:doing(stuck_on)) or @tasks(report.way).has(stuck_on))
}

// Returns whether the server should accept the action.
fn Model.act_as(edit self, who: Who, action: OwnAction) -> Bool {
  person = copy @people[Int(who)]
  if person.is_aside { return false }
  var told = copy person.told
  match action {
    :tick(see, hear, speak) =>
      told.answers = Map.of(Skill.all, it => (it, skills(see, hear, speak).has(it)))
    :answer_one(skill, is_ticked) => told.answers[skill] = is_ticked
    :succeed(way) => {
      if not @suggested(person).has(way) { return false }
      @report_count += 1
      told.success = Report { number: @report_count, way, day: @today, parts: @parts(way) }
    }
    :take_back => told.success = none
    :get_stuck(way, task) => {
      if not (@suggested(person).has(way) and @tasks(way).has(task)) { return false }
      if @undoes_report(told, task) { told.success = none }
      @report_count += 1
      told.stuck_on.push(Snag {
        number: @report_count,
        task,
        text: @texts[Int(task)],
        demands: Set.of(@demands(task)),
      })
    }
    :try_again(task) => {
      if told.is_stuck_on(task) and @undoes_report(told, task) { told.success = none }
      told.stuck_on.retain(it => it.task != task)
    }
    :ask => {
      if @standing(person) == :moved { return false }
      told.asked_past = @last_day(person)
    }
    :stop_asking => told.asked_past = none
    :delete_all => {
      told = Told {}
      edit mailed = @people[Int(who)].mailed
      mailed.items.clear()
      mailed.kinds_on_record.retain(kind => kind is :last_day | :running_out)
    }
  }

  @people[Int(who)].told = told
  true
}

fn Model.revise(edit self, revision: Revision) -> Bool {
  match revision {
    :give_task(way, task, is_given) => {
      tasks = given(@tasks(way), task, is_given)
      if tasks.is_empty() and @offered.has(way) { return false }
      @task_lists[Int(way)] = tasks
    }
    :give_demand(task, skill, is_given) =>
      @demand_lists[Int(task)] = given(@demands(task), skill, is_given)
    :rename(way) => @titles[Int(way)].add("!")
    :reword(task) => @texts[Int(task)].add("!")
    :merge(duplicate, kept) => {
      if duplicate == kept { return false }
      @merge(duplicate, kept)
    }
  }

  true
}

// They were one task all along, so this rewrites history.
fn Model.merge(edit self, duplicate: Task, kept: Task) {
  for edit tasks in @task_lists {
    var merged = List<Task>()
    for task in tasks.map(it => if it == duplicate { kept } else { it }) {
      if not merged.has(task) { merged.push(task) }
    }

    tasks = merged
  }

  for edit person in @people {
    if edit person.told.success is some(report) {
      report.parts = report.parts.map(part => match part {
        :doing(task) if task == duplicate => Part.doing(kept)
        :using(task, skill) if task == duplicate => Part.using(kept, skill)
        else => part
      })
    }

    for edit snag in person.told.stuck_on {
      if snag.task != duplicate { continue }
      snag.task = kept
      demands = Set.of(@demand_lists[Int(duplicate)])
      if snag.text == @texts[Int(duplicate)] and snag.demands == demands {
        snag.text = @texts[Int(kept)]
        snag.demands = Set.of(@demand_lists[Int(kept)])
      }
    }
  }
}

fn Model.true_items(self, person: Person) -> List<Item> {
  var items = @suggested(person).map(way => Item.way(way))
  if person.told.success is some(report) and @move(person) is none {
    items.push(:report(report.number))
  }

  if @has_open_question(person) { items.push(:question) }
  for snag in person.told.stuck_on {
    is_same = snag.text == @texts[Int(snag.task)] and snag.demands == Set.of(@demands(snag.task))
    if not is_same and @offered.any(way => @tasks(way).has(snag.task)) {
      items.push(:snag(snag.number))
    }
  }

  items
}

fn Model.run_round(edit self) {
  var sent = 0, failed = 0
  for person in @people.filter(it => it.is_counted()) {
    (items, last_day) = (@true_items(person), @last_day(person))
    is_moved = @standing(person) == :moved
    warnings = [14, 3].filter(it => 0 <= last_day - @today <= it).map(it => (last_day, it))
    edit mailed = @people[Int(person.who)].mailed
    mailed.items.retain(item => items.has(item))

    fresh = items.filter(item => not mailed.items.has(item))
    var kinds = List<NewsKind>()
    if last_day >= @today and mailed.last_day != last_day { kinds.push(:last_day) }
    if warnings.any(it => not mailed.warnings.has(it)) { kinds.push(:running_out) }
    if fresh.any(it => it is :report(_)) { kinds.push(:lapsed_report) }
    if fresh.any(it => it is :way(_)) { kinds.push(:suggested_method) }
    if fresh.has(:question) { kinds.push(:open_question) }
    if fresh.any(it => it is :snag(_)) { kinds.push(:changed_step) }
    if is_moved or kinds.is_empty() { continue }

    mailed.has_failed = not @is_relay_up
    if mailed.has_failed {
      failed += 1
      continue
    }

    sent += 1
    mailed.last_day = last_day
    mailed.warnings += warnings
    mailed.items = items
    mailed.notices.push(kinds)
    mailed.kinds_on_record = kinds
  }

  @sent_and_failed = (sent, failed)
}

pub fn Model.act(edit self, action: Action) -> Bool {
  zed = copy @people[Int(Who.zed)]
  match action {
    :by_ann(own) => return @act_as(:ann, own)
    :by_bo(own) => return @act_as(:bo, own)
    :grant(who, until) => {
      person = copy @people[Int(who)]
      is_longer = until.number > @last_day(person) and until.number >= @today
      if not (person.is_counted() and is_longer) { return false }
      @people[Int(who)].extension = until.number
    }
    :move_cutoff(to) => {
      if to.number < @today and to.number != @cutoff { return false }
      @cutoff = to.number
    }
    :offer(way, is_offered) => {
      if is_offered and @tasks(way).is_empty() { return false }
      @offered.retain(it => it != way)
      if is_offered { @offered.push(way) }
    }
    :revise(revision) => return @revise(revision)
    :put_bo_on_team(is_on) => @people[Int(Who.bo)].is_aside = is_on
    :invite_zed => {
      if zed.is_aside { return false }
      @people[Int(Who.zed)].has_account = true
    }
    :withdraw_zed => {
      if not zed.has_account or zed.extension is not none { return false }
      @people[Int(Who.zed)] = Person {
        who: :zed,
        has_account: false,
        mailed: Mailed { notices: zed.mailed.notices },
      }
    }
    :disable_zed(is_disabled) => {
      if not zed.has_account { return false }
      @people[Int(Who.zed)].is_aside = is_disabled
    }
    :turn_notices(is_on) => @are_notices_on = is_on
    :send_now => {
      if not @are_notices_on { return false }
      @run_round()
    }
    :set_relay(is_up) => @is_relay_up = is_up
    :pass_day => {
      @today += 1
      if @are_notices_on { @run_round() }
    }
    :crash => {}
  }

  true
}
