// What can happen in a run, in terms that both the plain model and its driver use.

// Zed is only ever invited.
pub type Who = ann | bo | zed

pub table Skill | wording: Str {
  see           | "See"
  hear          | "Hear"
  speak         | "Speak"
}

pub table Task | text: Str          | first_demands: List<Skill> {
  puzzle       | "Solve the puzzle" | [:see]
  call         | "Answer a call"    | [:hear, :speak]
  code         | "Type the code"    | []
}

pub table Way  | title: Str     | first_tasks: List<Task> {
  phone_call   | "Phone call"   | [:call, :code]
  text_message | "Text message" | [:puzzle, :code]
  email_link   | "Email link"   | [:puzzle]
}

// Days count from the scene's first. These fall on each side of the 14 days' warning.
pub table Day | number: Int {
  tomorrow    | 1
  fortnight   | 14
  just_after  | 15
  later       | 60
}

// Answering just one question leaves the others as if they'd been added since.
pub type OwnAction =
  | tick(see: Bool, hear: Bool, speak: Bool)
  | answer_one(Skill, Bool)
  | succeed(Way)
  | take_back
  | get_stuck(Way, Task)
  | try_again(Task)
  | ask
  | stop_asking
  | delete_all

// Giving a task or a demand that's already there moves it to the end. After a merge, the team
// writes the duplicate again as a new step that's in no method, so there are always three.
pub type Revision =
  | give_task(Way, Task, Bool)
  | give_demand(Task, Skill, Bool)
  | rename(Way)
  | reword(Task)
  | merge(duplicate: Task, kept: Task)

pub type Action =
  | by_ann(OwnAction)
  | by_bo(OwnAction)
  | grant(Who, Day)
  | move_cutoff(Day)
  | offer(Way, Bool)
  | revise(Revision)
  | put_bo_on_team(Bool)
  | invite_zed
  | withdraw_zed
  | disable_zed(Bool)
  | turn_notices(is_on: Bool)
  | send_now
  | set_relay(is_up: Bool)
  | pass_day
  | crash

pub fn given<T: Equal + Copy + Owned>(items: [T], item: T, is_given: Bool) -> List<T> {
  var changed = items.filter(it => it != item)
  if is_given { changed.push(item) }
  changed
}

pub fn skills(see: Bool, hear: Bool, speak: Bool) -> List<Skill> {
  Skill.all.filter(skill => [see, hear, speak][Int(skill)])
}
