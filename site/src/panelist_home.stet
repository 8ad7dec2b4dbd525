// A panelist's own sessions: those still to taste, and then their results.
import locale
import ../../src/own_sessions { OwnSession }
import ./parts { StageBadge, outcome_label }

pub view OwnSessions(sessions: List<OwnSession>) {
  live current = sessions
    .filter(session => session.stage is not :closed)
    .sorted_by(session => (session.stage is not :open, session.day))
  live past = sessions.filter(session => session.stage is :closed)

  if not @current.is_empty() {
    <div class="current">
      for session in @current { <CurrentCard session={session}/> }
    </div>
  }
  if not @past.is_empty() {
    <section class="past">
      <h2>"Your thresholds"</h2>
      <ul class="list">
        for session in @past {
          <li>
            <div>
              <a href="/sessions/{session.id}">{session.title}</a>
              <small>{locale.date(session.day)}</small>
            </div>
            if session.outcome is some(outcome) { <strong>{outcome_label(outcome)}</strong> }
          </li>
        }
      </ul>
    </section>
  }
}

view CurrentCard(session: OwnSession) {
  live done = session.tray.picks.size
  live is_your_turn = session.stage is :open and @done < session.tray.rounds

  <article class="card stack" class.your-turn={@is_your_turn}>
    <div class="row">
      <h2>{session.title}</h2>
      <span class="end"><StageBadge stage={session.stage}/></span>
    </div>
    <p class="muted">
      "{locale.date(session.day)} · Tray {session.tray.number} · {@done} of {session.tray.rounds} rounds done"
    </p>
    <a class="button" class.primary={@is_your_turn} href="/sessions/{session.id}">
      match (session.stage, @done) {
        (:preparing, _) => "See how it works"
        (_, 0) => "Start tasting"
        _ if @is_your_turn => "Keep tasting"
        else => "See your picks"
      }
    </a>
  </article>
}
