// The form in which a result is logged.
import router
import time { Date }
import ../desk
import ../research/diary { Mark, Status }
import ./notation_help { NotationHelp }
import ./preview { Preview }
import ./result_field { ResultField }

// An earlier date is a year that's been mistyped.
const first_year = 1900

var text = ""

// Puts a result in the form, and leaves it to be logged.
pub fn propose(proposal: Str) {
  @text = proposal
  Window.focus("result")
}

pub view Composer() {
  var note = ""
  var status = Status.proved
  var day: Date? = desk.today
  var refusal = ""

  // A page that's left open overnight shouldn't date the morning's work yesterday.
  task follow_today {
    restart on desk.today

    @day = desk.today
  }

  // A preview reworks the whole diary, so it waits for a pause in the typing.
  var paused_text = ""

  task follow_typing {
    restart on @text

    @refusal = ""
    await sleep(200ms)
    @paused_text = @text
  }

  task guard_draft {
    run while not (@text.is_blank() and @note.is_blank())

    await router.ask_before_leaving("Leave without logging this result?")
  }

  fn submit() {
    if @day is not some(day) or day > desk.today or day.year < first_year {
      @refusal = "Choose a date from {first_year} up to today."
      return
    }

    desk.log(@text.trim(), @note.trim(), Mark { day, status: @status }) catch mistake {
      @refusal = mistake.message
      return
    }

    (@text, @paused_text, @note, @refusal) = ("", "", "", "")
    Window.focus("result")
  }

  <form
    class="composer panel"
    aria-label="Log a result"
    novalidate
    on.submit={submit()}
    on.input={@refusal = ""}
  >
    <header class="titled">
      <h2>"What did you find?"</h2>
      <NotationHelp on.pick={propose(value)}/>
    </header>
    <ResultField text={edit @text}/>
    <textarea
      aria-label="Note"
      placeholder="How do you know? (optional)"
      rows="1"
      value={edit @note}
    ></textarea>
    <div class="row">
      <div class="segmented" role="group" aria-label="How sure it is">
        <button type="button" aria-pressed={@status == :proved} on.click={@status = :proved}>
          "Proved"
        </button>
        <button type="button" aria-pressed={@status == :tentative} on.click={@status = :tentative}>
          "Tentative"
        </button>
      </div>
      <input type="date" aria-label="Date" max="{desk.today}" value={edit @day}/>
      <button class="primary">"Log it"</button>
    </div>
    <div id="preview">
      if not @refusal.is_empty() {
        <p class="danger" role="alert">{@refusal}</p>
      } else if not @paused_text.is_blank() {
        <Preview
          text={@paused_text.trim()}
          mark={Mark { day: @day else desk.today, status: @status }}
        />
      }
    </div>
  </form>
}
