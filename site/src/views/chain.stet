// A chain of steps, set out as a numbered proof in which each line cites its entry.
import locale
import ../desk
import ../logic/namings { Naming }
import ../logic/rules { Step }

const steps_at_first = 12

pub view Chain(steps: [Step], namings: [Naming]) {
  var shows_all = false
  live shown_count = if @shows_all { steps.size } else { min(steps.size, steps_at_first) }

  <ol class="chain">
    for index, step in steps[..@shown_count] key index {
      <li>
        <strong class="math bound">{desk.findings.theory.printed(step.bound)}</strong>
        <span class="reason">{reason(step, steps[..index])}</span>
        <Citation number={step.rule.entry}/>
      </li>
    }
  </ol>
  if @shown_count < steps.size {
    <button class="link" on.click={@shows_all = true}>
      "Show all {steps.size.with_commas()} steps"
    </button>
  }
  for naming in namings {
    <p class="naming">
      <span class="reason">"Cited only for naming "</span>
      <span class="math">
        "{locale.list(desk.findings.theory.printed_knots(naming.subjects))}: "
      </span>
      <Citation number={naming.entry}/>
    </p>
  }
}

fn reason(step: Step, earlier: [Step]) -> Text {
  lines = step.premises.filter_map(premise => earlier.find_where(it => it.bound == premise))
  if lines.is_empty() { return "by" }
  "from {locale.list(lines.sorted().map(line => "({line + 1})"))} by"
}

pub view Citation(number: Int) {
  entry = desk.diary.entry(number) else return
  is_tentative = entry.status_on(desk.findings.day) == :tentative

  <button
    class="plain citation {if is_tentative { "tentative" } else { "proved" }}"
    on.click={desk.open_entry(number)}
  >
    <b>"#{number}"</b>
    <span class="math">" {entry.statement().printed()}"</span>
    if is_tentative { <b>" tentative"</b> }
  </button>
}
