// The list in which technicians choose a session's panel.
import avatar { Avatar }
import icons { Icon }
import locale
import widgets/combobox { Option }
import widgets/dialog
import ../../src/bench { Bench, Setup, Taster }
import ../../src/panel
import ./parts { warn }
import ./search_and_add { SearchAndAdd }

pub view PanelList(bench: Bench) {
  <section class="wide stack">
    <h2>"Panel"</h2>
    if bench.tasters.is_empty() {
      <p class="empty">
        "Nobody is on the panel yet. Each person that you add gets a tray of their own."
      </p>
    }
    <ul class="list tasters">
      // A new tray gets a new row, which ends any question about the old one.
      for taster in bench.tasters key taster.tray {
        <TasterRow setup={bench.setup} taster={taster}/>
      }
    </ul>
    <AddPanelists id={bench.setup.id} number={bench.setup.number}/>
  </section>
}

view TasterRow(setup: Setup, taster: Taster) {
  live rounds = setup.plan.ladder.size

  action remove() {
    skip if running

    is_sure = await dialog.confirm(
      "Take {taster.name} off the panel?",
      detail: "Tray {taster.tray} won't be used. If you add them again, they'll get a new one.",
      accept: "Take off",
    )
    if is_sure { await Server.panel.remove(setup.id, taster.id, taster.tray) }
  }

  <li tabindex="-1">
    <Avatar name={taster.name}/>
    <div><span class="name">{taster.name}</span> <small>"Tray {taster.tray}"</small></div>
    if setup.stage is :open {
      <progress
        class="wide-only"
        aria-hidden="true"
        max={@rounds}
        value={taster.rounds_done}
      ></progress>
      <span
        class="status"
        class.success={taster.rounds_done == @rounds}
        class.primary={0 < taster.rounds_done < @rounds}
      >
        match taster.rounds_done {
          0 => "Not started"
          done if done < @rounds => "{done} of {@rounds}"
          else => "Finished"
        }
      </span>
    }
    <span class="remove">
      if taster.rounds_done == 0 {
        <button class="ghost icon" aria-label="Remove {taster.name}" on.click={remove()}>
          <Icon name={icons.x}/>
        </button>
      }
    </span>
  </li>
}

view AddPanelists(id: Text, number: Int) {
  live candidates = Server.panel.candidates(id)
  live options = @candidates.map(people => {
    people.map(person => Option { value: person.id, label: "{person.name} ({person.email})" })
  })

  fn add(people: List<Text>) {
    trays = await Server.panel.add(id, people)
    if trays.is_empty() { return }
    noun = if trays.size == 1 { "tray" } else { "trays" }
    warn(
      "Session {number}'s pouring sheet has a new version. Pour {noun} {locale.list(trays.map(it => "{it}"))} anew from it."
    )
  }

  <SearchAndAdd
    label="People to add"
    placeholder="Find people to add"
    options={@options}
    no_options="Nobody else matches."
    button="Add to panel"
    on.add={await add(value)}
  />
  <p class="muted">"Is someone missing? " <a href="/people">"Invite them"</a> " first."</p>
}
