// The steps that block the most people.
import ../../src/abilities
import ../../src/barriers { Barrier }
import ../../src/state { Ability }
import ./bars { Bar, Segment }
import ./layout { Empty, Shell }
import ./step_views { EditStepDialog }

view BarriersScreen() at "/barriers" in Shell {
  live found = await Server.barriers.list()
  live known = await Server.abilities.list()

  <title>"Barriers"</title>
  <hgroup>
    <h1>"Barriers"</h1>
    <p>
      "The steps of the methods on offer, by how many people they block. Each person counts once per step."
    </p>
  </hgroup>
  if @found.ranked.is_empty() { <NoBarriers/> }
  <ol class="barriers">
    for barrier in @found.ranked key barrier.tally.step.id {
      <li class="card stack">
        <BarrierBar barrier={barrier} total={@found.participant_count}/>
        <BarrierDetails barrier={barrier} known={@known}/>
      </li>
    }
  </ol>
  if not @found.clear_steps.is_empty() {
    <section>
      <h2>"Steps that block nobody so far"</h2>
      <ul class="demands clear-steps">
        for text in @found.clear_steps { <li class="badge success">{text}</li> }
      </ul>
    </section>
  }
}

pub view NoBarriers() {
  <Empty title="No barriers found">
    "They appear here as participants answer and try the methods."
  </Empty>
}

// The whole bar is all the participants.
pub view BarrierBar(barrier: Barrier, total: Int) {
  live tally = barrier.tally
  live others = @tally.blocked - @tally.stuck
  live verb = if @others == 1 { "has" } else { "have" }

  <div class="barrier">
    <span class="rank"><span class="sr-only">"Rank "</span>"{barrier.rank}"</span>
    <strong>{@tally.step.text}</strong>
    <span class="count">"Blocks " <b>"{@tally.blocked}"</b> " of {total}"</span>
    <Bar>
      <Segment class="stuck" count={@tally.stuck} total={total}/>
      <Segment class="blocked" count={@others} total={total}/>
    </Bar>
    <small class="key">
      if @tally.stuck > 0 { <span class="stuck">"{@tally.stuck} with no method"</span> }
      if @others > 0 {
        <span class="blocked">"{@others} who {@verb} or may have another method"</span>
      }
    </small>
  </div>
}

pub view Payoff(freed: Int) {
  if freed > 0 {
    <p class="payoff">
      "Mending just this gives {freed.with_noun("more person", "more people")} a way in."
    </p>
  }
}

view BarrierDetails(barrier: Barrier, known: List<Ability>) {
  live step = barrier.tally.step
  var is_editing = false

  <div class="barrier-details">
    <dl class="facts">
      <dt>"Used in"</dt>
      <dd>{barrier.method_names.join(", ")}</dd>
      if not barrier.causes.is_empty() {
        <dt>"People can't"</dt>
        <dd>{barrier.causes.map(cause => "{cause.wording} ({cause.count})").join(", ")}</dd>
      }
      if not barrier.stories.is_empty() { <dt>"Got stuck"</dt> }
      for story in barrier.stories {
        <dd>
          <a href="/participants/{story.person_id}">{story.name}</a>
          if not story.note.is_blank() { ": “{story.note}”" }
        </dd>
      }
    </dl>
    <button class="small" aria-label="Edit {@step.text}" on.click={@is_editing = true}>
      "Edit step"
    </button>
    <Payoff freed={barrier.tally.would_free}/>
  </div>
  if @is_editing {
    <EditStepDialog step={@step} known={known} on.close={@is_editing = false}/>
  }
}
