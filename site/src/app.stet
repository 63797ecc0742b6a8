import widgets/toasts
import ./desk
import ./views/composer { Composer }
import ./views/journal { Journal }
import ./views/value_table { ValueTable }

view Page() {
  <div class="desk">
    <header class="masthead">
      <img src="/trefoil.svg" alt="" width="40" height="40"/>
      <h1>"Bounds " <span>"Research Diary"</span></h1>
    </header>
    <main>
      <div class="diary">
        <Composer/>
        <Journal/>
      </div>
      <div class="findings">
        if not desk.diary.entries.is_empty() { <ValueTable/> }
      </div>
    </main>
    <toasts.ToastList/>
  </div>
}
