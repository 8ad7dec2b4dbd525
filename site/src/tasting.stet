// A session as a panelist sees it, until it's closed.
import icons { Icon }
import ../../share/plan { Stage }
import ../../share/threshold { Cup }
import ../../src/tasting { OwnTray }
import ./glass { Glass }

pub view TastingBody(id: Text, stage: Stage, tray: OwnTray) {
  <div class="card tasting" tabindex="-1">
    <p class="badge primary">"Tray {tray.number}"</p>
    if stage is :preparing {
      <Instructions rounds={tray.rounds}/>
    } else {
      <Progress tray={tray}/>
      if tray.picks.size < tray.rounds {
        <Round
          id={id}
          tray={tray.number}
          round={tray.picks.size}
          rounds={tray.rounds}
          key={(tray.number, tray.picks.size)}
        />
      } else {
        <Icon name={icons.circle_check} class="emblem"/>
        <h2>"That's every round. Thank you!"</h2>
        <p class="muted">
          "Please keep your picks to yourself. Your threshold will appear here when the technician closes the session."
        </p>
      }
    }
  </div>
}

view Instructions(rounds: Int) {
  <Icon name={icons.hourglass} class="emblem"/>
  <h2>"The session hasn't opened yet"</h2>
  <p class="muted">"This screen will move on by itself when it does."</p>
  <ol class="instructions">
    <li>"There are {rounds} rounds of three cups. Two are the usual water, and one is a blend."</li>
    <li>"Sip A, B and C in turn, and pick the odd one out. If you can't tell, guess."</li>
    <li>"Rinse between rounds. The blends get stronger as you go."</li>
  </ol>
}

view Progress(tray: OwnTray) {
  <ol class="rounds" aria-label="Your picks">
    for round in 0..tray.rounds {
      <li
        class.done={round < tray.picks.size}
        aria-current={if round == tray.picks.size { "step" }}
      >
        if tray.picks.get(round) is some(cup) { "{round + 1}{cup.letter}" } else { "{round + 1}" }
      </li>
    }
  </ol>
}

// A pick is final, so it takes two presses.
view Round(id: Text, tray: Int, round: Int, rounds: Int) {
  var chosen: Cup? = none

  <form on.submit={if @chosen is some(cup) { await Server.tasting.pick(id, round, cup, tray) }}>
    <hgroup>
      <h2>"Round {round + 1} of {rounds}"</h2>
      <p>"Sip all three. Which one is different? If you can't tell, guess."</p>
    </hgroup>
    <div class="cups" role="group" aria-label="Cups">
      for cup in Cup.all {
        <button
          type="button"
          class="plain cup"
          aria-label="Cup {cup.letter}"
          aria-pressed={@chosen == cup}
          on.click={@chosen = cup}
        >
          <Glass is_marked={@chosen == cup}/>
          {cup.letter}
        </button>
      }
    </div>
    <button class="primary lock-in" disabled={@chosen is none}>
      if @chosen is some(cup) { "Lock in cup {cup.letter}" } else { "Choose a cup" }
    </button>
    <small class="muted">"You can't change a pick once it's locked in."</small>
  </form>
}
