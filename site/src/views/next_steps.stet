// The improvements that would settle the most other cases.
import ../desk
import ../research/advice { Improvement, improvements }
import ./composer
import ./formulas { Formulas }

const most_shown = 3

pub view NextSteps() {
  live found = improvements(desk.findings)

  <section class="panel">
    <hgroup>
      <h2>"What to prove next"</h2>
      <p>
        if @found.is_empty() {
          "No single bound would settle another case. Proved relations and laws are what link them."
        } else {
          "These single improvements would settle the most other cases."
        }
      </p>
    </hgroup>
    if not @found.is_empty() {
      <ol class="improvements">
        for index, improvement in @found[..min(@found.size, most_shown)] key index {
          <Suggestion improvement={improvement}/>
        }
      </ol>
    }
  </section>
}

view Suggestion(improvement: Improvement) {
  live goal = desk.findings.theory.printed(improvement.bound)
  live values = improvement.settles.map(((quantity, value)) => {
    desk.findings.theory.names[quantity].equation(value)
  })

  <li>
    <div class="titled">
      <strong class="math goal">{@goal}</strong>
      <button class="small" aria-label="Try {@goal}" on.click={composer.propose(@goal)}>
        "Try"
      </button>
    </div>
    <p class="payoff">"would settle {@values.size.with_noun("other", "others")}"</p>
    <p class="math gains"><Formulas items={@values}/></p>
  </li>
}
