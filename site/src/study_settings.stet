// Where technicians change a study's sessions and settings, or delete it.
import calls
import editing { Draft }
import icons { Icon }
import locale
import router
import widgets/combobox { Option }
import widgets/dialog
import widgets/toasts
import ../../src/findings { Sitting }
import ../../src/studies { Outline }
import ./parts { session_label }
import ./search_and_add { SearchAndAdd }

pub view SittingList(id: Text, sittings: List<Sitting>) {
  <section class="stack">
    <h2>"Sessions"</h2>
    <ul class="list sittings">
      for sitting in sittings {
        <li tabindex="-1">
          <div>
            {sitting.title} <small>"Session {sitting.number} · {locale.date(sitting.day)}"</small>
          </div>
          if sittings.size > 1 {
            label = session_label(
              sitting.number,
              sitting.title,
              locale.date(sitting.day),
              noun: "session",
            )
            <button
              class="ghost icon"
              aria-label="Remove {label}"
              on.click={await Server.studies.remove_session(id, sitting.id)}
            >
              <Icon name={icons.x}/>
            </button>
          }
        </li>
      }
    </ul>
    <AddSittings id={id}/>
  </section>
}

view AddSittings(id: Text) {
  live candidates = Server.studies.candidates(id)
  live options = @candidates.map(listings => {
    listings.map(it => Option {
      value: it.id,
      label: session_label(it.number, it.title, locale.date(it.day)),
    })
  })

  <SearchAndAdd
    label="Sessions to add"
    placeholder="Find sessions to add"
    options={@options}
    no_options="No other session matches."
    button="Add to study"
    on.add={await Server.studies.add_sessions(id, value)}
  />
  <p class="muted">
    "A session can join once it's closed, if it has this study's ladder, usual water and new source."
  </p>
}

// Each setting has a form of its own, so that saving it can't clash with a change to another.
pub view Settings(study: Outline) {
  var title = Draft.of(study.title)
  var proposed = Draft.of(study.proposed)
  var limit = Draft.of(study.limit)
  live decision = calls.deciding_on(study)

  action delete() {
    skip if running

    is_sure = await dialog.confirm(
      "Delete the study {study.title}?",
      detail: "Its sessions and their results are kept.",
      accept: "Delete",
      is_destructive: true,
    )
    if is_sure {
      await Server.studies.delete(@decision.seen)
      router.replace("/studies")
    }
  }

  <section class="settings stack">
    <h2>"Settings"</h2>
    <form
      edits={edit @title}
      key={study.id}
      on.submit={
        await Server.studies.rename(study.id, form)
        toasts.show("The title was saved.", kind: :success)
      }
    >
      <Setting label="Title" button="Save the title" value={edit @title}/>
    </form>
    <form
      edits={edit @proposed}
      key={study.id}
      on.submit={
        await Server.studies.set_proposed(study.id, form)
        toasts.show("The proposed blend was saved.", kind: :success)
      }
    >
      <Setting
        label="Proposed blend (% new source)"
        button="Save the proposed blend"
        inputmode="decimal"
        value={edit @proposed}
      />
    </form>
    <form
      edits={edit @limit}
      key={study.id}
      on.submit={
        await Server.studies.set_limit(study.id, form)
        toasts.show("The limit was saved.", kind: :success)
      }
    >
      <Setting
        label="Limit (% who may notice)"
        button="Save the limit"
        inputmode="numeric"
        value={edit @limit}
      />
    </form>
    <div class="row"><button class="ghost danger" on.click={delete()}>"Delete study"</button></div>
  </section>
}

view Setting(label: Str, button: Str, ...input) {
  <div class="setting">
    <label>{label} <input required .../></label>
    <button aria-label={button}>"Save"</button>
  </div>
}
