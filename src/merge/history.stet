// The merges that have been made, and what they mean for people's reports. Only its owner may
// change a profile, so a merge is saved beside the steps, and is applied to a profile whenever it's
// judged.
import ../state { Merge, Profile, Setback, State, Step, Success }

// The id of the step that now stands for this one, which is its own unless it has been merged away.
pub fn kept_id(db: State, step_id: Str) -> Text { db.merges.get(step_id)?.kept.id else step_id }

pub fn record(edit db: State, merge: Merge) {
  // What the duplicate stood for passes to the kept step, and nothing else moves.
  claim every id: Text {
    was = kept_id(old db, id)
    kept_id(db, id) == if was == merge.duplicate.id { merge.kept.id } else { was }
  }

  for (id, earlier) in db.merges.all().to_list() {
    if earlier.kept.id == merge.duplicate.id {
      db.merges.put(id, Merge { ..earlier, kept: carried(earlier.kept, merge) })
    }
  }

  db.merges.insert(merge.duplicate.id, merge)
}

// The profile as if each pair of merged steps had been one all along. It's never saved.
pub fn with_merges(db: State, take profile: Profile) -> Profile {
  // No answer, request or report is gained or lost, and a report keeps its method and its day.
  claim identical(result.answers, profile.answers) and result.request == profile.request
  claim result.success.map(it => Success { ..it, tried: none })
    == profile.success.map(it => Success { ..it, tried: none })

  // Each setback, and each step that was tried, is about the step that stands for it now.
  claim result.setbacks.map(it => it.step.id) == profile.setbacks.map(it => kept_id(db, it.step.id))
  claim result.setbacks.map(it => it.news_id()) == profile.setbacks.map(it => it.news_id())
  claim (result.success?.tried is none) == (profile.success?.tried is none)
  claim if result.success?.tried is some(now) and profile.success?.tried is some(was) {
    now.size == was.size
      and (every i, step in was { now[i] == Step { ..step, id: kept_id(db, step.id) } })
  }

  Profile {
    ..profile,
    setbacks: profile.setbacks.map(setback => merged_setback(db, setback)),
    success: profile.success.map(success => merged_success(db, success)),
  }
}

// It keeps its `news_id`, so that nothing is told again.
fn merged_setback(db: State, setback: Setback) -> Setback {
  merge = db.merges.get(setback.step.id) else return setback
  Setback { ..setback, step: carried(setback.step, merge), id: setback.news_id() }
}

// Each step keeps the demands that were tried, so the report doesn't cover any more of the kept
// one.
fn merged_success(db: State, success: Success) -> Success {
  tried = success.tried else return success
  if not tried.any(step => db.merges.has(step.id)) { return success }
  Success {
    ..success,
    tried: Frozen.of(tried.map(step => Step { ..step, id: kept_id(db, step.id) })),
  }
}

// Turns a version of the duplicate into a version of the kept step. A merge isn't itself a change,
// so only one from before an edit still differs.
fn carried(version: Step, merge: Merge) -> Step {
  if version == merge.duplicate { merge.kept } else { Step { ..version, id: merge.kept.id } }
}
