// What the team sees of the notices that are mailed.
import icons { Icon }
import locale
import ../../src/notices { LastMailed, NoticeStatus, RoundSummary }
import ../../src/state { NewsKind }

pub view NoticeControls(status: NoticeStatus) {
  live now = if status.is_on { "on" } else { "off" }
  live next = if status.is_on { "off" } else { "on" }

  <section>
    <header>
      <h2>"Notices are {@now}"</h2>
      <div class="row">
        if status.is_on {
          <button on.click={await Server.notices.send_now()}>
            <Icon name={icons.send}/>"Send now"
          </button>
        }
        <button on.click={await Server.notices.set_on(not status.is_on)}>
          "Turn notices {@next}"
        </button>
      </div>
    </header>
    <p class="muted">
      "While they're on, a round runs daily at 09:00 UTC. It mails each participant who hasn't moved and has news, such as a near last day or a new method."
    </p>
    <LastRound round={status.last_round}/>
  </section>
}

view LastRound(round: RoundSummary?) {
  <p class="last-round" role="status">
    if round is some(last) {
      "Last round: {locale.date_time(last.started_at)}. "
      "{last.sent.with_noun("notice", "notices")} sent, "
      <span class.danger={last.failed > 0}>"{last.failed} failed."</span>
    } else {
      "No round has run yet."
    }
  </p>
  if round is some(last) and last.waiting > 0 {
    <p>"Still going, with {last.waiting.with_noun("person", "people")} left."</p>
  }
}

table kind_label(kind: NewsKind) -> Str {
  :last_day         => "Their last day"
  :running_out      => "Time is nearly up"
  :lapsed_report    => "Their report doesn't count"
  :suggested_method => "A method suits them"
  :open_question    => "There's a question to answer"
  :changed_step     => "A step that they got stuck on has changed"
}

pub view TheirNotices(mailed: LastMailed) {
  <section class="mailed">
    <h2>"Notices"</h2>
    if mailed.has_failed {
      <p class="alert danger">"The last try to mail them failed."</p>
    }
    if mailed.at is some(at) {
      <p>"Last mailed: {locale.date_time(at)}."</p>
    } else {
      <p>"They haven't had a notice."</p>
    }
    if not mailed.kinds.is_empty() {
      <ul aria-label="Its news">
        for kind in mailed.kinds key kind { <li>{kind_label(kind)}</li> }
      </ul>
    }
  </section>
}
