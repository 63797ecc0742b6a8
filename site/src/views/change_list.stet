// What would change, if something were done to the diary.
import ../desk
import ../research/changes { Change, headlines, new_clash }
import ../research/findings { Case, Findings }
import ./formulas { Formulas }
import ./wording { clash_text, range_text }

pub view NewClash(after: Findings) {
  clash = new_clash(desk.latest, after) else return

  <p class="news disputed">
    if clash.fault == :crossed { "A contradiction: " }
    {clash_text(after.theory, clash)}
  </p>
}

// The values that would be settled, unsettled or disputed.
pub view Forecasts(changes: [Change]) {
  for headline in headlines(changes) {
    <p class="news {headline.news.name}">
      "{headline.news.forecast} "<Formulas items={headline.subjects}/>"."
    </p>
  }
}

// Each range, before and after.
pub view ChangeList(changes: [Change]) {
  <ul>
    for index, change in changes key index {
      <li class="math">
        "{change.name.printed()}: {case_text(change.before)} → {case_text(change.after)}"
      </li>
    }
  </ul>
}

fn case_text(found: Case?) -> Text {
  case = found else return "not mentioned"
  tentatively = if case.with_tentative == case.proved {
    ""
  } else {
    " (tentatively {range_text(case.with_tentative)})"
  }

  dispute = if case.standing == :disputed { " (in dispute)" } else { "" }
  "{range_text(case.proved)}{tentatively}{dispute}"
}
