// The signed names, and the question before a change to them alters what's known.
import icons { Icon }
import widgets/combobox
import widgets/dialog
import ../desk
import ../notation/grammar { read_invariant }
import ../notation/names { lower_digits }
import ../research/changes { changes_between }
import ../research/findings { Findings }
import ./change_list { ChangeList, Forecasts, NewClash }

data Request { name: Text, is_signed: Bool }

// The request that's waiting for an answer.
var asked: Request? = none

live outcome =
  @asked.map(it => Findings(desk.diary.with_signed(it.name, it.is_signed), desk.last_day))

// Makes a name signed or unsigned at once if no range or standing would change, and otherwise asks.
pub fn request(name: Str, is_signed: Bool) {
  @asked = Request { name, is_signed }
  if @outcome is some(after) and changes_between(desk.latest, after).is_empty() { agree() }
}

fn agree() {
  Request { name, is_signed } = @asked.take() else return
  desk.set_signed(name, is_signed)
}

pub view Signs() {
  var typed = ""
  var refusal = ""
  live unsigned = Set.of(desk.latest.theory.names.map(name => name.invariant))
    .difference(desk.diary.signed)
    .keys()
    .sorted()
  live begun = read_invariant(@typed) catch _ { @typed.trim() }

  fn submit() {
    name = read_invariant(@typed) catch mistake {
      @refusal = mistake.message
      return
    }

    @typed = ""
    request(name, true)
  }

  <form class="signs panel" aria-label="Signs" on.submit={submit()} on.input={@refusal = ""}>
    <div class="row">
      <b>"Signed"</b>
      for name in desk.diary.signed.keys().sorted() {
        <button
          type="button"
          class="small signed"
          aria-label="Unmark {lower_digits(name)}"
          on.click={request(name, false)}
        >
          <span class="math">{lower_digits(name)}</span>
          <Icon name={icons.x}/>
        </button>
      }
      <small class="muted">
        if desk.diary.signed.is_empty() {
          "Nothing is, so every value is 0 or more."
        } else {
          "Every other value is 0 or more."
        }
      </small>
    </div>
    <div class="adding">
      <combobox.Combobox
        aria-label="Name to mark as signed"
        placeholder="A name, such as sigma"
        autocapitalize="off"
        spellcheck="false"
        text={@typed}
        options={@unsigned.filter(name => name.starts_with(@begun) and name != @begun)}
        on.input={@typed = value}
        on.pick={@typed = value}
      >
        view row(name) { <span class="math">{lower_digits(name)}</span> }
      </combobox.Combobox>
      <button>"Mark as signed"</button>
    </div>
    if not @refusal.is_empty() { <p class="danger" role="alert">{@refusal}</p> }
  </form>
}

pub view SignQuestion() {
  if @asked is some(asked) and @outcome is some(after) { <Question wanted={asked} after={after}/> }
}

view Question(wanted: Request, after: Findings) {
  live changes = changes_between(desk.latest, after)

  name = lower_digits(wanted.name)
  title = if wanted.is_signed { "Mark {name} as signed?" } else { "Unmark {name}?" }

  <dialog.AlertDialog class="sign-question" aria-label={title} on.close={@asked = none}>
    <h2>{title}</h2>
    <p class="muted">"That holds on every day of the diary, and you can change it back."</p>
    <NewClash after={after}/>
    <Forecasts changes={@changes}/>
    <ChangeList changes={@changes}/>
    <footer class="row">
      <button autofocus on.click={@asked = none}>"Cancel"</button>
      <button class="primary" on.click={agree()}>
        if wanted.is_signed { "Mark it" } else { "Unmark it" }
      </button>
    </footer>
  </dialog.AlertDialog>
}
