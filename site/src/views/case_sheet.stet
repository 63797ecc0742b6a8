// All that's known of one quantity, and why.
import icons { Icon }
import locale
import widgets/dialog
import ../desk
import ../logic/ranges { Side }
import ../notation/names { Name }
import ../research/findings { Case }
import ./chain { Chain, Citation }
import ./funnel { Funnel }
import ./number_line { NumberLine }
import ./wording { statement_of }

pub view CaseSheet(name: Name) {
  <dialog.Sheet
    side={:right}
    class="case-sheet"
    aria-label={name.printed()}
    on.close={desk.inspect(none)}
  >
    <header class="titled">
      <h2>
        {name.printed()}
        if desk.viewed_day is some(day) { " on {locale.date(day, :long)}" }
      </h2>
      <button class="ghost icon" aria-label="Close" on.click={desk.inspect(none)}>
        <Icon name={icons.x}/>
      </button>
    </header>
    match desk.cases.first_where(case => desk.findings.theory.names[case.quantity] == name) {
      some(case) => <Reasons name={name} case={case}/>
      none => <p class="muted">"No standing entry mentions this quantity."</p>
    }
  </dialog.Sheet>
}

view Reasons(name: Name, case: Case) {
  <div class="verdict">
    <span class="tag {case.standing.name}">{case.standing.label}</span>
    <p class="math">{statement_of(name, case.proved)}</p>
    <NumberLine case={case}/>
  </div>
  if case.standing == :disputed {
    <p class="danger">
      "This rests on proved entries that the page can't reconcile, so it can't count as settled."
    </p>
  } else {
    <Warning suspects={desk.findings.suspects(case.quantity)}/>
  }
  for side in Side.all {
    steps = desk.findings.proved.known.why(case.quantity, side)
    <section class="proof-{side.name}">
      <h3>"Proved {side.name} bound"</h3>
      if steps.is_empty() {
        <p class="muted">
          if case.proved.bound(case.quantity, side) is none {
            "There's none yet."
          } else {
            "Only that a whole number is at least 0."
          }
        </p>
      } else {
        <Chain steps={steps} namings={desk.findings.proved.known.namings(case.quantity, side)}/>
      }
    </section>
  }
  for side in Side.all {
    if case.with_tentative.bound(case.quantity, side) == case.proved.bound(case.quantity, side) {
      continue
    }
    steps = desk.findings.with_tentative.known.why(case.quantity, side)
    <section class="tentative-{side.name}">
      <h3>"Tentative {side.name} bound"</h3>
      <Chain
        steps={steps}
        namings={desk.findings.with_tentative.known.namings(case.quantity, side)}
      />
    </section>
  }
  <section>
    <h3>"Its range over time"</h3>
    <Funnel name={name}/>
  </section>
}

view Warning(suspects: [Int]) {
  if suspects.is_empty() { return }

  <section class="suspects">
    <p class="danger">
      "This rests on {locale.list(suspects.map(number => "#{number}"))}, which "
      if suspects.size == 1 { "is a source" } else { "are sources" }
      " of a contradiction among proved results."
    </p>
    <div class="row">
      for number in suspects { <Citation number={number}/> }
    </div>
  </section>
}
