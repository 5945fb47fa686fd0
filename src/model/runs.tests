// The lists of actions, generated or chosen, on which the server has to agree with the plain model.
import server/scenarios
import ./actions { Action, OwnAction, Revision, Skill, Task, Way }
import ./driver { run_both }

with scenarios

test "the server agrees with a plain model" (actions: [Action; 16]) {
  set_time_limit(5m)
  run_both(actions)
}

// Among all the actions, a report is seldom followed by an edit of its method. So here Ann has
// moved at the start, and Bo reports before each round of edits.
test "a report counts just while its method asks for nothing that wasn't tried" (
  first: Way,
  rounds: [(Way, [Revision; 3], OwnAction); 3],
) {
  set_time_limit(5m)
  var actions: List<Action> = [:by_bo(:tick(true, true, true)), :by_ann(:succeed(first)), :pass_day]
  for (way, revisions, own) in rounds {
    actions.push(:by_bo(:succeed(way)))
    actions.extend(revisions.map(revision => Action.revise(revision)))
    actions.push(:by_ann(own))
  }

  run_both(actions)
}

// Among all the actions, a round is rare too. So here one follows every few, and Ann starts with a
// report and a setback.
test "each round tells everyone just their news" (
  rounds: [(OwnAction, Revision, Action, Bool); 5],
) {
  set_time_limit(5m)
  var actions: List<Action> = [
    :turn_notices(true),
    :by_ann(:get_stuck(:phone_call, :call)),
    :by_ann(:succeed(:email_link)),
  ]

  for (own, revision, other, is_daily) in rounds {
    actions.extend([:by_ann(own), :revise(revision), other])
    actions.push(if is_daily { :pass_day } else { :send_now })
  }

  run_both(actions)
}

// Merges seldom meet a report or a setback either. Here Ann starts with a report, and Bo with two
// setbacks that he may have been told about.
test "merged steps were one step all along" (
  first: Way,
  rounds: [(Revision, Task, Task, OwnAction); 3],
) {
  set_time_limit(5m)
  var actions: List<Action> = [
    :turn_notices(true),
    :by_ann(:succeed(first)),
    :by_bo(:tick(true, true, true)),
    :by_bo(:get_stuck(:phone_call, :call)),
    :by_bo(:get_stuck(:email_link, :puzzle)),
  ]

  for (revision, duplicate, kept, own) in rounds {
    actions.extend([:revise(revision), :send_now, :revise(:merge(duplicate, kept)), :send_now])
    actions.extend([:by_ann(own), :by_bo(own)])
  }

  run_both(actions)
}

test "a merge mends a report that lapsed when one step was swapped for the other by hand" {
  run_both([
    :revise(:give_demand(:code, :see, true)),
    :by_ann(:succeed(:email_link)),
    :revise(:give_task(:email_link, :code, true)),
    :revise(:give_task(:email_link, :puzzle, false)),
    :pass_day,
    :revise(:merge(:puzzle, :code)),
    :by_ann(:get_stuck(:phone_call, :code)),
    :by_ann(:try_again(:code)),
  ])
}

test "someone with a question to answer is listed and told, until they have a method or time" {
  run_both([
    :turn_notices(true),
    :by_bo(:answer_one(:see, false)),
    :send_now,
    :grant(:bo, :just_after),
    :pass_day,
    :move_cutoff(:later),
    :by_bo(:answer_one(:hear, true)),
    :by_bo(:answer_one(:speak, true)),
    :send_now,
    :by_bo(:delete_all),
  ])
}

test "a step changes with which demands it has, however they came to be ticked" {
  (first, second) = (each(Skill.all), each(Skill.all))
  run_both([
    :turn_notices(true),
    :by_ann(:get_stuck(:phone_call, :call)),
    :revise(:give_demand(:call, first, true)),
    :send_now,
    :revise(:give_demand(:call, second, false)),
    :revise(:give_demand(:call, second, true)),
    :revise(:merge(:call, :code)),
    :send_now,
    :revise(:give_demand(:code, :see, true)),
    :send_now,
  ])
}

test "each setback is news of its own" {
  setback_and_edit: List<Action> = [
    :by_ann(:try_again(:code)),
    :by_ann(:get_stuck(:text_message, :code)),
    :revise(:reword(:code)),
    :send_now,
  ]

  run_both([Action.turn_notices(true)] + setback_and_edit + setback_and_edit + [Action.send_now])
}

test "nothing but “It worked” sets a success, or changes its method" {
  run_both([
    :by_ann(:get_stuck(:phone_call, :call)),
    :by_ann(:try_again(:call)),
    :by_ann(:succeed(:email_link)),
    :by_ann(:get_stuck(:phone_call, :code)),
    :by_ann(:try_again(:code)),
    :offer(:email_link, false),
    :by_ann(:tick(true, true, true)),
    :by_ann(:ask),
    :by_ann(:stop_asking),
    :offer(:email_link, true),
    :by_ann(:delete_all),
    :by_ann(:tick(true, true, true)),
  ])
}

test "trying a step again undoes just a success that the setback stood in the way of" {
  is_offered = each(true, false)
  run_both([
    :by_ann(:get_stuck(:phone_call, :call)),
    :by_ann(:get_stuck(:text_message, :code)),
    :by_ann(:succeed(:email_link)),
    :by_ann(:try_again(:call)),
    :offer(:email_link, is_offered),
    :revise(:give_task(:email_link, :code, true)),
    :by_ann(:try_again(:code)),
    :offer(:email_link, true),
    :by_ann(:succeed(:email_link)),
    :by_ann(:try_again(:code)),
  ])
}

test "an extension stays in the download, whatever is done to its holder's account" {
  run_both([
    :withdraw_zed,
    :invite_zed,
    :grant(:zed, :just_after),
    :grant(:bo, :later),
    :withdraw_zed,
    :invite_zed,
    :disable_zed(true),
    :withdraw_zed,
    :put_bo_on_team(true),
    :move_cutoff(:later),
    :move_cutoff(:tomorrow),
    :crash,
  ])
}
