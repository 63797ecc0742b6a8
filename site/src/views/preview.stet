// What the result that's being typed would do, so that a slip is seen before it's logged.
import ../desk
import ../notation/names { lower_digits }
import ../research/changes { changes_between, new_clash }
import ../research/diary { Diary, Mark }
import ../research/findings { Findings }
import ../research/signs { bounded_below_zero }
import ./change_list { Forecasts, NewClash }
import ./formulas { Formulas }
import ./signs as signing

pub view Preview(text: Str, mark: Mark) {
  live outcome = try_out(desk.latest, text, mark)

  match @outcome {
    :unreadable(message) => <p class="muted">{message}</p>
    :logged(after) => <Consequences after={after}/>
  }
}

type Outcome = unreadable(Text) | logged(Findings)

fn try_out(before: Findings, text: Str, mark: Mark) -> Outcome {
  var diary: Diary = copy before.diary.value
  _ = diary.log(text, "", mark) catch mistake { return :unreadable(mistake.message) }
  :logged(Findings(diary, before.day))
}

view Consequences(after: Findings) {
  live changes = changes_between(desk.latest, after)
  live fresh = @changes.filter(change => change.before is none).map(change => change.name.printed())

  statement = (after.diary.entries.last() else return).statement()

  <p>"{statement.kind().label}: " <span class="math">{statement.printed()}</span></p>
  for name in bounded_below_zero(statement).difference(desk.diary.signed).keys() {
    <p class="offer">
      "Can {lower_digits(name)} be negative? "
      <button
        type="button"
        class="small"
        on.click={
          Window.focus("result")
          signing.request(name, true)
        }
      >
        "Mark {lower_digits(name)} as signed"
      </button>
    </p>
  }
  <NewClash after={after}/>
  if @changes.is_empty() and new_clash(desk.latest, after) is none {
    <p class="muted">"For now, this would change no bound."</p>
  }
  <Forecasts changes={@changes}/>
  if not @fresh.is_empty() {
    <p class="muted">"New to the diary: "<Formulas items={@fresh}/>"."</p>
  }
}
