// A session's screen. The server decides which of its bodies this person gets.
import icons { Icon }
import locale
import router
import ../../src/account
import ../../src/overview
import ../../src/reruns
import ../../src/sessions
import ../../src/studies
import ./bench { BenchBody }
import ./layout { Shell }
import ./parts { StageBadge, warn }
import ./results { ResultsBody }
import ./tasting { TastingBody }

view SessionScreen(id: Text) at "/sessions/{id}" in Shell {
  live session = await Server.overview.of(id)
  live is_technician = await Server.account.is_technician()

  <title>{@session.title}</title>
  <header>
    <hgroup>
      <h1>{@session.title}</h1>
      <p>
        if @session.number is some(number) { "Session {number} · " }
        "{locale.date(@session.day, :full)} · Run by {@session.run_by}"
      </p>
    </hgroup>
    <StageBadge stage={@session.stage}/>
    if @is_technician and @session.stage is :closed {
      <RunAgain session_id={id}/>
      <StartStudy session_id={id}/>
    }
  </header>
  match @session.body {
    :bench(bench) => <BenchBody bench={bench}/>
    :tasting(tray) => <TastingBody id={id} stage={@session.stage} tray={tray}/>
    :results(results) => <ResultsBody results={results}/>
    :offer_to_help => <OfferToHelp id={id}/>
  }
}

view RunAgain(session_id: Text) {
  fn run_again() {
    today = locale.local_date(Clock.now()) else panic("a browser knows its own time zone")
    rerun = await Server.reruns.start(session_id, today)
    router.push("/sessions/{rerun.id}")
    if rerun.is_runner_left_off {
      warn("You were left off the panel, since you run this session.")
    }

    if not rerun.lost_accounts.is_empty() {
      warn(
        "Left off the panel, since their account is disabled or gone: {rerun.lost_accounts.join(", ")}."
      )
    }
  }

  <button class="screen-only" on.click={await run_again()}>
    <Icon name={icons.repeat}/>
    "Run it again"
  </button>
}

view StartStudy(session_id: Text) {
  <button
    class="screen-only"
    on.click={
      id = await Server.studies.start(session_id)
      router.push("/studies/{id}")
    }
  >
    <Icon name={icons.layers}/>
    "Start a study"
  </button>
}

view OfferToHelp(id: Text) {
  <div class="card stack short-form">
    <h2>"You aren't running this session"</h2>
    <p>
      "You'll see its results when it's closed. If you help to run it, you'll see the correct cups, so you can never be on its panel."
    </p>
    <button class="primary" on.click={await Server.sessions.join_crew(id)}>"Help run it"</button>
  </div>
}
