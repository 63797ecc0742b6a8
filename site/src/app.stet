import widgets/dialog
import widgets/toasts
import ./desk
import ./pacing { PageStopwatch, Stopwatch }
import ./views/case_sheet { CaseSheet }
import ./views/composer { Composer }
import ./views/contradictions { Contradictions }
import ./views/entry_dialog { EntryDialog }
import ./views/file_buttons { StorageWarnings }
import ./views/journal { Journal }
import ./views/masthead { Masthead }
import ./views/next_steps { NextSteps }
import ./views/progress { PastNotice, Progress }
import ./views/signs { SignQuestion, Signs }
import ./views/value_table { ValueTable }
import ./views/welcome { BlankDiary, ExampleNotice }

with Stopwatch = PageStopwatch {}

view Page() {
  <div class="desk">
    <Masthead/>
    <PastNotice/>
    <main>
      <div class="diary">
        <Composer/>
        <Signs key={desk.volume.name}/>
        if not desk.diary.entries.is_empty() { <Journal key={desk.volume.name}/> }
      </div>
      <div class="findings">
        <StorageWarnings/>
        if desk.volume == :example { <ExampleNotice/> }
        if desk.diary.entries.is_empty() {
          <BlankDiary/>
        } else {
          <Progress/>
          <Contradictions/>
          <NextSteps/>
          <ValueTable/>
        }
      </div>
    </main>
    if desk.inspected is some(name) { <CaseSheet name={name}/> }
    if desk.opened_entry is some(number) and desk.diary.entry(number) is some(entry) {
      // Another tab may give this number to another result, which mustn't get the note being
      // written.
      <EntryDialog key="{number} {entry.result}" entry={entry}/>
    }
    <SignQuestion/>
    <dialog.ConfirmDialog/>
    <toasts.ToastList/>
  </div>
}
