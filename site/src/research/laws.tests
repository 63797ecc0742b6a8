import ../notation/statements { Comparison }
import ./diary { Diary, Mark, read_diary }
import ./findings { Findings }
import ./helpers { all_improvements, file_of, march }

// Ways to name a law's variables. None of them is part of a fixed name below.
table Letters | first: Str | second: Str {
  capitals    | "J"        | "K"
  small       | "k"        | "n"
  primed      | "K"        | "K'"
  numbered    | "K_1"      | "K₂"
  greek       | "σ"        | `\tau`
  spelled     | "sigma"    | "tau"
  words       | "left"     | "right"
}

// Ways to write a quantity, with § for a variable, and whether the page can know what they mean.
table Shape    | text: Str        | is_clear: Bool {
  whole        | "g(§)"           | true
  summand      | "u(§ # 3_1)"     | true
  fixed_knot   | "u(9_42)"        | true
  fixed_number | "c"              | true
  starred      | "u(§*)"          | true
  grouped      | "g((§ # 3_1)^*)" | true
  lost_star    | "u(m(§)*)"       | false
  negated      | "u(3_1 # -§)"    | false
  barred       | `u(\bar{§})`     | false
  nested       | "u(T(2, §))"     | false
  alone        | "§"              | false
  doubled      | "2§"             | false
  subscript    | "a_§"            | false
  braced       | `a_{§}'`         | false
  second       | "a_1_§"          | false
  indexed      | `g_{§}(3_1)`     | false
  applied      | "§(3_1)"         | false
}

data Term { shape: Shape, is_second: Bool }
type Terms = List<Term> where 1 <= it.size <= 3
data Law { is_about_sums: Bool, comparison: Comparison, terms: Terms, is_tentative: Bool }

fn Law.written(self, letters: Letters) -> Text {
  variables: List<Text> = if @is_about_sums {
    [letters.first, letters.second]
  } else {
    [letters.first]
  }

  terms = @terms.map(term => {
    term.shape.text.replace("§", variables[if term.is_second and @is_about_sums { 1 } else { 0 }])
  })

  relation = "u({variables.join(" # ")}) {@comparison.sign} {terms.join(" + ")}"
  "for all {variables.join(", ")}: {relation}"
}

// Opens a saved diary that has this as its third entry, and expects every entry to be there.
fn opened_with(text: Str, is_tentative: Bool) -> Diary {
  results = [
    "u(3_1) = 1",
    "u(5_1) <= 2",
    if is_tentative { "?{text}" } else { "{text}" },
    "for all Z: g(Z) <= u(Z)",
    "?u(3_1 # 5_1) >= 3",
    "g(3_1 # 5_1) <= c <= 2",
  ]
  diary = read_diary(file_of(results.map(it => it[..]))) else panic("the diary didn't open")
  expect diary.entries.size == results.size and diary.entries[2].result == text
  diary
}

// The names that a diary knows, and its values, contradictions and advice on each of its days.
fn all_shown(diary: Diary) -> List<Text> {
  var findings = Findings(diary, march(31))
  var lines = findings.theory.names.map(name => name.typed())
  for day in diary.days() {
    findings.move_to(day)
    for case in findings.cases() {
      bounds = case.proved.bounds(case.quantity) + case.with_tentative.bounds(case.quantity)
      lines.push("{day}: {findings.theory.names[case.quantity].typed()} {case.standing.name}")
      lines.append(bounds.map(bound => findings.theory.printed(bound)))
    }

    lines.append(findings.with_tentative.clashes.map(clash => "#{clash.entry} is set aside"))
    lines.append(all_improvements(findings).map(it => "try {findings.theory.printed(it.bound)}"))
  }

  lines
}

// A variable that was taken for a fixed knot or number would leave its letter in what's shown.
test "what a law gives doesn't depend on the letters that it's written with" (
  law: Law,
  letters: Letters,
) {
  set_time_limit(120s)
  other = if letters == :capitals { Letters.small } else { Letters.capitals }
  expect all_shown(opened_with(law.written(letters), law.is_tentative))
    == all_shown(opened_with(law.written(other), law.is_tentative))
}

test "a law is logged only if it's clear, and a saved one that isn't counts for nothing" (
  law: Law,
  letters: Letters,
) {
  set_time_limit(120s)
  text = law.written(letters)
  mark = Mark { day: march(1), status: if law.is_tentative { :tentative } else { :proved } }
  var diary = Diary()
  if law.terms.all(term => term.shape.is_clear) {
    expect diary.log(text, "", mark) == 1
  } else {
    expect diary.log(text, "", mark) fails _
    expect diary == Diary()

    // To repeat the first entry is to say nothing.
    expect all_shown(opened_with(text, law.is_tentative))
      == all_shown(opened_with("u(3_1) = 1", law.is_tentative))
  }
}
