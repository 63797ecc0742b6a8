// The improvements that would settle the most other cases.
import ../desk
import ../pacing { TimeSlice, next_slice }
import ../research/advice { Improvement, improvements }
import ./composer
import ./formulas { Formulas }

const most_shown = 3

// An improvement as it's shown, with the values that it would settle.
data Idea { goal: Text, values: List<Text> }

type Advice = working(percent: Int) | found(List<Idea>)

pub view NextSteps() {
  var advice = Advice.working(0)

  // Advice about the diary as it was would mislead, so none is shown until the search is over.
  task search_for_advice {
    restart on desk.findings

    var slice = TimeSlice.first()
    found = await improvements(desk.findings, most_shown, percent => if slice.is_over() {
      @advice = :working(percent)
      slice = await next_slice()
    })

    @advice = :found(found.map(it => idea_of(it)))
  }

  <section class="panel next-steps">
    <hgroup>
      <h2>"What to prove next"</h2>
      match @advice {
        :working(percent) => <p class="working">
          <span role="status">
            "Working out the best improvements. You can carry on meanwhile."
          </span>
          <progress aria-label="Bounds tried" max="100" value={percent}></progress>
        </p>
        :found([]) => <p>
          "No single bound would settle another case. Proved relations and laws are what link them."
        </p>
        :found(_) => <p>"These single improvements would settle the most other cases."</p>
      }
    </hgroup>
    if @advice is :found(ideas) and not ideas.is_empty() {
      <ol class="improvements">
        for index, idea in ideas key index { <Suggestion idea={idea}/> }
      </ol>
    }
  </section>
}

fn idea_of(improvement: Improvement) -> Idea {
  theory = desk.findings.theory
  Idea {
    goal: theory.printed(improvement.bound),
    values: improvement.settles.map(((quantity, value)) => theory.names[quantity].equation(value)),
  }
}

view Suggestion(idea: Idea) {
  <li>
    <div class="titled">
      <strong class="math goal">{idea.goal}</strong>
      <button class="small" aria-label="Try {idea.goal}" on.click={composer.propose(idea.goal)}>
        "Try"
      </button>
    </div>
    <p class="payoff">"would settle {idea.values.size.with_noun("other", "others")}"</p>
    <p class="math gains"><Formulas items={idea.values}/></p>
  </li>
}
