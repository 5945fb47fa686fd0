// What the server saves, and the rules that it follows. Rows are held in memory, and each change is
// synced to a log on disk before the reply is sent.
import json { Json }
import time
import server/members
import server/private_rows { Private }
import server/saved_state
import server/store
import ./roles { Role }

// A form shows the message that follows each `where`.
pub type UserName = Text
  where not it.is_blank() and it.char_count() <= 100, "Enter a name of up to 100 characters."

pub type Title = Text
  where not it.is_blank() and it.char_count() <= 120, "Fill this in, in up to 120 characters."

pub type Note = Text where it.char_count() <= 500, "Keep this to 500 characters."

pub table Topic | label: Str {
  seeing        | "Seeing"
  hearing       | "Hearing and speaking"
  moving        | "Using your hands"
  thinking      | "Memory and time"
  having        | "Devices and documents"
}

// Something that a step may demand. Its wording follows "I can", as in "Hear a phone call".
pub data Ability { key id: Text, topic: Topic, wording: Title, hint: Note }

pub Ability is Json  // Everyone may see all of it.

// The ids of abilities. They're sorted, so that the same demands always make the same list.
pub type DemandIds = List<Text> where it.is_sorted()

// One thing that a person has to do while signing in.
pub data Step { key id: Text, text: Title, demands: DemandIds }

pub Step is Json  // Whoever is shown a step may see all of it.

// The server makes each step with this, so its demands may come in any order.
pub fn Step.new(id: Str, text: Title, demands: [Text]) -> Step {
  // `sorted` doesn't claim that its result is in order, so that's checked and not proved.
  Step { id, text, demands: DemandIds.of(demands.sorted()) else panic("they were just sorted") }
}

pub Step is store.Row {
  version = 2

  fn upgrade(take old: StepV1) -> Step { Step(old.id, old.text, old.demands) }
}

// Earlier releases saved the demands in the order that they were ticked.
data StepV1 { id: Text, text: Title, demands: List<Text> }

pub StepV1 is store.Row

// Plans, notices, merges and refusals all tell that a step has changed by comparing it whole.
pub proof fn order_of_demands_is_no_change(one: Step, other: Step) {
  claim (one == other)
    == (one.id == other.id
      and one.text == other.text
      and is_permutation(one.demands, other.demands))

  if is_permutation(one.demands, other.demands) {
    permutation_sorted(one.demands, other.demands, (a, b) => a < b)
  }
}

// A step that was merged away, and the one that stands for it, each as it was at the time. If that
// one is merged in its turn, `kept` follows it, so there's never a chain to walk.
pub data Merge { duplicate: Step, kept: Step }

// A replacement for the old sign-in. Participants only see one that's on offer.
pub data SavedMethod { name: Title, summary: Note, step_ids: List<Text>, is_offered: Bool = false }
  where not is_offered or not step_ids.is_empty()

// A participant's report that a method worked. `tried` has its steps as they were then, and is none
// in a report from a release that didn't save them. It's frozen because the team's screens copy
// every profile. `made_at` tells one report from the next, and is none in an older one too.
pub data Success {
  method_id: Text,
  day: time.Date,
  tried: Frozen<List<Step>>? = none,
  made_at: Moment? = none,
}

// A participant's report that they got stuck. It keeps the step as it was then, so that they can be
// told when it has changed. `id` is none if it's from a release that didn't tell setbacks apart.
pub data Setback { step: Step, note: Note, id: Text? = none }

// What news of it goes by. Those releases used the step's id, so what they told stays told.
pub fn Setback.news_id(self) -> Text { @id else @step.id }

// A participant's request to use the old method after `past`, which was their last day.
pub data TimeRequest { past: time.Date, reason: Note }

// All that one participant has told the team. `answers` says whether they have each ability that
// they've been asked about, by its id.
pub data Profile {
  answers: Map<Text, Bool> = Map(),
  setbacks: List<Setback> = [],
  success: Success? = none,
  request: TimeRequest? = none,
}

// This stays true even if each question that they answered has since been deleted.
pub fn Profile.has_answered(self) -> Bool { not @answers.is_empty() }

// The old method works through the whole of the cutoff day.
pub data Retirement { old_method: Title, cutoff: time.Date }

// One thing that a notice can tell someone. The id in `changed_step` is a setback's `news_id`.
pub type News =
  | last_day(day: time.Date)
  | running_out(last_day: time.Date, within_days: Int)
  | lapsed_report(made_at: Moment?)
  | suggested_method(id: Text)
  | open_question
  | changed_step(id: Text)

// A personal kind comes from what someone has told the team, and is deleted with that.
pub table NewsKind | is_personal: Bool {
  last_day         | false
  running_out      | false
  lapsed_report    | true
  suggested_method | true
  open_question    | true
  changed_step     | true
}

// `last_day` is the one that it gave.
pub data SentNotice { at: Moment, kinds: List<NewsKind>, last_day: time.Date? }

// What one person has been mailed. `has_failed` is about the last try. `deletions` counts the times
// that they've deleted their answers, so that a notice that was on its way can tell.
pub data MailRecord {
  told: List<News> = [],
  last_notice: SentNotice? = none,
  has_failed: Bool = false,
  deletions: Int = 0,
}

// `sent` and `failed` count the notices that were begun since it started.
pub data Round { number: Int, started_at: Moment, sent: Int = 0, failed: Int = 0 }

pub type State {
  pub retirement: Retirement? = none,
  pub are_notices_on: Bool = false,
  pub last_round: Round? = none,
  pub names: store.Table<Text, UserName> = store.Table(),  // by account id
  pub abilities: store.Table<Text, Ability> = store.Table(),  // by id
  pub steps: store.Table<Text, Step> = store.Table(),  // by id
  pub merges: store.Table<Text, Merge> = store.Table(),  // by the duplicate's id
  pub methods: store.Table<Text, SavedMethod> = store.Table(),  // by id
  pub profiles: store.Table<Text, Private<Profile>> = store.Table(),  // by account id
  pub extensions: store.Table<Text, time.Date> = store.Table(),  // last days, by account id
  pub mail_records: store.Table<Text, Private<MailRecord>> = store.Table(),  // by account id
}

pub State is store.Tables

pub const database = saved_state.Database<State>.new()

// Users sign in with an email address that they've shown is theirs. Their session is in a cookie.
pub const store_options: saved_state.Options = saved_state.Options {
  members: members.Options {
    token_transport: :cookie,
    names: :confirmed_emails,
    // This lets an admin who leaves be removed by another.
    top_role: Role.admin.rank(),
  },
}

pub State is saved_state.Stored {
  keeps_members = true
  keeps_jobs = true
  staff_role = Role.staff.rank()  // The lowest rank for an export that takes `Staff`.

  // This runs after every change, and nothing is saved if a rule is broken. Each `proved require`
  // has `stet prove` show that no mutation can break that rule.
  fn rules(before: State, after: State, edit tx: saved_state.Tx) {
    State {
      retirement,
      are_notices_on,
      last_round,
      names,
      abilities,
      steps,
      merges,
      methods,
      profiles,
      extensions,
      mail_records,
    } = after

    is_team = tx.role >= Role.staff.rank()

    only_own_name = names.all_changes(before.names, (member_id, _, _) => member_id == tx.user_id)
    kept_names = tx.keeps_rule("only staff can set someone else's name", only_own_name or is_team)
    proved require kept_names

    // Not even the team can answer or report for someone.
    only_own_profile = profiles.all_changes(before.profiles, (id, _, profile) => {
      id == tx.user_id and (profile?.owner else id) == id
    })

    kept_profiles = tx.keeps_rule("only a participant changes their own profile", only_own_profile)
    proved require kept_profiles

    is_catalog_unchanged = abilities.all_changes(before.abilities, (_, _, _) => false)
      and steps.all_changes(before.steps, (_, _, _) => false)
      and merges.all_changes(before.merges, (_, _, _) => false)
      and methods.all_changes(before.methods, (_, _, _) => false)
    kept_catalog =
      tx.keeps_rule("only the team changes the catalog", is_team or is_catalog_unchanged)
    proved require kept_catalog

    not_reworded = abilities.all_changes(before.abilities, (_, old_ability, new_ability) => {
      old_ability is none or new_ability is none
    })

    kept_wording = tx.keeps_rule("an ability is never reworded", not_reworded)
    proved require kept_wording

    offered_stay = methods.all_changes(before.methods, (_, old_method, new_method) => {
      new_method is not none or old_method?.is_offered != true
    })

    kept_offered = tx.keeps_rule("a method that's on offer isn't deleted", offered_stay)
    proved require kept_offered

    are_dates_unchanged = retirement == before.retirement
      and extensions.all_changes(before.extensions, (_, _, _) => false)
    kept_dates = tx.keeps_rule("only the team sets the dates", is_team or are_dates_unchanged)
    proved require kept_dates

    never_shortened = extensions.all_changes(before.extensions, (_, old_end, new_end) => {
      promised = old_end else return true
      new_end is some(end) and end >= promised
    })

    kept_extensions = tx.keeps_rule("an extension is never shortened", never_shortened)
    proved require kept_extensions

    is_switch_unchanged = are_notices_on == before.are_notices_on
    kept_switch =
      tx.keeps_rule("only the team turns notices on or off", is_team or is_switch_unchanged)
    proved require kept_switch

    // A round's own changes have no user.
    is_participant = tx.user_id != "" and not is_team
    leaves_rounds = last_round == before.last_round
      and mail_records.all_changes(before.mail_records, (id, _, _) => id == tx.user_id)
    kept_rounds = tx.keeps_rule(
      "no participant starts a round, or changes what another was told",
      not is_participant or leaves_rounds,
    )
    proved require kept_rounds
  }

  // These are checked after every change too, and on all the rows when a new release starts.
  fn invariants(before: State, after: State, edit checks: saved_state.Checks) {
    State { abilities, steps, methods, .. } = after

    demands_exist = steps.all_new_values(
      before.steps,
      step => copy step.demands,
      ids => ids.all(id => abilities.has(id)),
    )
      and abilities.all_changes(before.abilities, (id, _, _) => {
        abilities.has(id) or after.steps_demanding(id).is_empty()
      })

    kept_demands_exist =
      checks.keeps_rule("every ability that a step demands exists", demands_exist)
    proved require kept_demands_exist

    steps_exist = methods.all_new_values(
      before.methods,
      method => copy method.step_ids,
      ids => ids.all(id => steps.has(id)),
    )
      and steps.all_changes(before.steps, (id, _, _) => {
        steps.has(id) or after.methods_with(id).is_empty()
      })

    kept_steps_exist = checks.keeps_rule("every step of a method exists", steps_exist)
    proved require kept_steps_exist

    // Answers and setbacks go by the id in a row. Two rows with one id would be counted twice.
    ids_match = steps.all_changes(before.steps, (id, _, step) => (step?.id else id) == id)
      and abilities.all_changes(before.abilities, (id, _, ability) => (ability?.id else id) == id)
    kept_ids = checks.keeps_rule("a step or an ability is saved under its own id", ids_match)
    proved require kept_ids
  }
}

pub fn State.steps_demanding(self, ability_id: Str) -> List<Step> {
  @steps.all().values().filter(step => step.demands.has(ability_id))
}

pub fn State.methods_with(self, step_id: Str) -> List<SavedMethod> {
  @methods.all().values().filter(method => method.step_ids.has(step_id))
}
