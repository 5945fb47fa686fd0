// The team's first screen.
import icons { Icon }
import locale
import ../../src/notices
import ../../src/overview { Overview }
import ../../src/retirement
import ./barriers_screen { BarrierBar, NoBarriers, Payoff }
import ./bars { Bar, Segment }
import ./case_views { NeedText, standing_label }
import ./cutoff_dialog { CutoffDialog }
import ./deadline_views { countdown }
import ./layout { Empty, Shell }
import ./notice_views { NoticeControls }

view OverviewScreen() at "/overview" in Shell {
  live retiring = await Server.retirement.details()
  live summary = await Server.overview.summary()
  live mailing = await Server.notices.status()
  var is_editing = false

  <title>"Overview"</title>
  <header>
    <hgroup>
      if @retiring is some(retiring) {
        <h1>"Retiring “{retiring.old_method}”"</h1>
        <p>
          "The cutoff is {locale.date(retiring.cutoff, :long)}."
          if @summary.days_left is some(days) { " {countdown(days)}." }
        </p>
      } else {
        <h1>"Retire a sign-in method"</h1>
        <p>"No cutoff has been set."</p>
      }
    </hgroup>
    <button on.click={@is_editing = true}>
      <Icon name={icons.calendar_clock}/>
      if @retiring is none { "Set the cutoff" } else { "Change the cutoff" }
    </button>
  </header>
  if @retiring is none or @summary.offered_count == 0 or @summary.participant_count == 0 {
    <Setup summary={@summary}/>
  }
  if @summary.participant_count > 0 {
    <Progress summary={@summary}/>
    <div class="columns highlights">
      <TopBarriers summary={@summary}/>
      <MostUrgent summary={@summary}/>
    </div>
  }
  <NoticeControls status={@mailing}/>
  if @is_editing {
    <CutoffDialog saved={@retiring} on.close={@is_editing = false}/>
  }
}

view Setup(summary: Overview) {
  <div class="card stack">
    <h2>"Getting started"</h2>
    <ol class="steps setup">
      <SetupStep is_done={summary.days_left is not none}>
        "Name the old method, and set its cutoff."
      </SetupStep>
      <SetupStep is_done={summary.offered_count > 0}>
        <a href="/methods">"Describe the replacements"</a>
        ", and offer at least one."
      </SetupStep>
      <SetupStep is_done={summary.participant_count > 0}>
        <a href="/people">"Invite the people who use the old method"</a>
        ", or send them this site's address."
      </SetupStep>
    </ol>
  </div>
}

view SetupStep(is_done: Bool, children: view()) {
  <li>
    <span>children()</span>
    if is_done { <span class="badge success">"Done"</span> }
  </li>
}

view Progress(summary: Overview) {
  live total = summary.participant_count
  live moved = summary.shares.sum(share => if share.standing is :moved { share.count } else { 0 })
  live verb = if @moved == 1 { "has" } else { "have" }

  <div class="card stack progress">
    <h2>"{@moved} of {@total.with_noun("participant", "participants")} {@verb} moved"</h2>
    <Bar>
      for share in summary.shares {
        <Segment class={share.standing.name} count={share.count} total={@total}/>
      }
    </Bar>
    <dl class="stats">
      for share in summary.shares {
        <div>
          <dt class="key">
            <a
              class={share.standing.name}
              href="/participants?filter=standing:{share.standing.name}"
            >
              {standing_label(share.standing)}
            </a>
          </dt>
          <dd>"{share.count}"</dd>
        </div>
      }
    </dl>
  </div>
}

view TopBarriers(summary: Overview) {
  <section>
    <header><h2>"Biggest barriers"</h2> <a href="/barriers">"All barriers"</a></header>
    if summary.top_barriers.is_empty() { <NoBarriers/> }
    <ol class="barriers">
      for barrier in summary.top_barriers key barrier.tally.step.id {
        <li>
          <BarrierBar barrier={barrier} total={summary.participant_count}/>
          <Payoff freed={barrier.tally.would_free}/>
        </li>
      }
    </ol>
  </section>
}

view MostUrgent(summary: Overview) {
  <section>
    <header>
      <h2>"Need an extension ({summary.needing_count})"</h2>
      <a href="/extensions">"See all"</a>
    </header>
    if summary.most_urgent.is_empty() {
      <Empty title="Nobody, for now">
        "Anyone who is at risk of being shut out will appear here."
      </Empty>
    }
    <ul class="list urgent">
      for row in summary.most_urgent {
        <li>
          <div>
            <a href="/participants/{row.id}">{row.name}</a> <div><NeedText row={row}/></div>
          </div>
        </li>
      }
    </ul>
  </section>
}
