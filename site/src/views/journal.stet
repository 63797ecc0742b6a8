// The diary's entries, a day at a time, from the newest.
import locale
import text_search
import time { Date }
import ../desk
import ../notation/names { raise_digits }
import ../research/changes { Headline, headlines }
import ../research/diary { Entry }
import ../timeline
import ./formulas { Formulas }

const days_at_a_time = 30

pub view Journal() {
  var query = ""

  <section class="journal" aria-label="Diary">
    <input
      type="search"
      aria-label="Search the diary"
      placeholder="Search the diary"
      value={edit @query}
    />
    if @query.is_blank() { <Days/> } else { <Matches query={@query.trim()}/> }
  </section>
}

view Matches(query: Str) {
  live found = desk.diary.entries.filter(entry => {
    flag = if entry.why_not_applied() is none { "" } else { " not applied" }
    words = "#{entry.number} {entry.result} {entry.printed()} {entry.latest().status.name}{flag} {entry.note}"
    text_search.contains(raise_digits(words), raise_digits(query))
  })

  <p class="muted" role="status">"Found {@found.size.with_noun("entry", "entries")}."</p>
  for entry in @found.reversed() key entry.number { <EntryLine entry={entry}/> }
}

view Days() {
  var shown_count = days_at_a_time
  live days = desk.diary.days().reversed()

  for day in @days[..min(@shown_count, @days.size)] key day.day_number() { <Day day={day}/> }
  if @days.size > @shown_count {
    <button on.click={@shown_count += days_at_a_time}>"Show earlier days"</button>
  }
}

view Day(day: Date) {
  live news = headlines(timeline.records.last_where(record => record.day == day)?.changes else [])

  <article class="day">
    <h3>{locale.date(day, :long)}</h3>
    for entry in desk.diary.entries.filter(it => it.day() != day and it.mark_on(day)?.day == day)
        key entry.number {
      <button class="plain entry revision" on.click={desk.open_entry(entry.number)}>
        <span class="entry-number">"#{entry.number}"</span>
        <span>
          "Marked {entry.status_on(day)?.name else ""}: "
          <span class="math">{entry.printed()}</span>
        </span>
      </button>
    }
    for entry in desk.diary.entries.filter(it => it.day() == day).reversed() key entry.number {
      <EntryLine entry={entry}/>
    }
    for headline in @news {
      <p class="news {headline.news.name}">
        "{headline.news.label}: "<Formulas items={headline.subjects}/>"."
      </p>
    }
  </article>
}

view EntryLine(entry: Entry) {
  live status = entry.latest().status
  live trouble = entry.why_not_applied()

  <button
    id="entry-{entry.number}"
    class="plain entry {@status.name}"
    on.click={desk.open_entry(entry.number)}
  >
    <span class="entry-number">"#{entry.number}"</span>
    <span class="math result">{entry.printed()}</span>
    if desk.latest.sets_aside(entry.number) {
      <span class="tag disputed">"set aside"</span>
    } else if @trouble is not none and @status != :retracted {
      <span class="tag disputed">"not applied"</span>
    } else {
      <span class="tag {@status.name}">{@status.name}</span>
    }
    if @trouble is some(mistake) {
      <span class="news disputed reason">"Not applied: {mistake.message}"</span>
    }
    if not entry.note.is_empty() { <span class="note">{entry.note}</span> }
  </button>
}
