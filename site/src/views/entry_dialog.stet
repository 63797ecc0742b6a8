// One entry, with what rests on it, and the buttons that change its status.
import icons { Icon }
import locale
import router
import widgets/dialog
import ../desk
import ../research/changes { changes_between }
import ../research/diary { Diary, Entry, Status }
import ../research/findings { Findings }
import ./change_list { ChangeList }

pub view EntryDialog(entry: Entry) {
  live status = entry.latest().status

  // Every save replays the diary, so the note is saved once, and not at each key.
  var new_note: Text? = none

  task guard_note {
    run while @new_note is some(note) and note != entry.note

    await router.ask_before_leaving("Leave without keeping this note?")
  }

  fn close() {
    if @new_note is some(note) { desk.set_note(entry.number, note.trim()) }
    desk.open_entry(none)
  }

  fn mark(chosen: Status) {
    desk.mark(entry.number, chosen)
    close()
  }

  <dialog.Dialog class="entry-dialog" aria-label="Entry {entry.number}" on.close={close()}>
    <header class="titled">
      <h2>"#{entry.number} · {entry.statement().kind().label}"</h2>
      <button class="ghost icon" aria-label="Close the entry" on.click={close()}>
        <Icon name={icons.x}/>
      </button>
    </header>
    <p class="math result">{entry.printed()}</p>
    <p class="row marks">
      for index, given in entry.marks key index {
        <span class="tag {given.status.name}">"{given.status.name} {locale.date(given.day)}"</span>
      }
    </p>
    if entry.why_not_applied() is some(mistake) {
      <p class="news disputed reason">"Not applied: {mistake.message}"</p>
    }
    <label>
      "Note"
      <textarea value={@new_note else entry.note} on.input={@new_note = value}></textarea>
    </label>
    if @status != :retracted { <Dependents number={entry.number}/> }
    <footer class="row">
      match @status {
        :proved => <button on.click={mark(:tentative)}>"Mark as tentative"</button>
        :tentative => <button class="primary" on.click={mark(:proved)}>"Mark as proved"</button>
        :retracted => <button class="primary" on.click={mark(entry.status_before_retraction())}>
          "Reinstate"
        </button>
      }
      if @status != :retracted {
        <button class="danger" on.click={mark(:retracted)}>"Retract"</button>
      }
    </footer>
  </dialog.Dialog>
}

view Dependents(number: Int) {
  live losses = changes_between(desk.latest, without(desk.latest, number))

  <section class="dependents">
    <h3>"If you retract it"</h3>
    if @losses.is_empty() { <p class="muted">"Every bound stays as it is."</p> }
    <ChangeList changes={@losses}/>
  </section>
}

fn without(findings: Findings, number: Int) -> Findings {
  var diary: Diary = copy findings.diary.value
  diary.mark(number, :retracted, findings.day)
  Findings(diary, findings.day)
}
