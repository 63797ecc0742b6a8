// Reads a result as a mathematician would type it, and lists all that's refused.
import ./grammar { Mistake, parse }
import ./refusals
import ./statements { Statement }

// The page once took some results that it now refuses, and a saved diary may still hold those. Its
// entry is then either applied, or shown as "not applied". A result that's `unreadable` means that
// the diary is damaged, so it doesn't open.
type IfSaved = applied | not_applied | unreadable

// The form gives the first reason that it meets. It goes down this table, then parses the result,
// and then goes down the next. Whatever grammar.stet can't parse is `unreadable`.
table TextRefusal | if_saved: IfSaved | find: fn(Str) -> Mistake? {
  unknown_command | :applied          | refusals.unknown_command  // u\left(A\right) = 1
  misused_frac    | :unreadable       | refusals.misused_frac     // \frac{a}{2} <= 1
  unknown_formula | :not_applied      | refusals.unknown_formula  // x <= max(a,b)
  sign_in_braces  | :not_applied      | refusals.sign_in_braces   // a_{n+1} <= 5
}

table StatementRefusal | if_saved: IfSaved | find: fn(Statement) -> Mistake? {
  misused_variable     | :not_applied      | refusals.misused_variable     // ∀K: u(-K) = u(K)
  unusable_comparison  | :unreadable       | refusals.unusable_comparison  // |a| >= 1
  extra_variable       | :unreadable       | refusals.extra_variable       // ∀I, J, K: …
  stray_bracket        | :not_applied      | refusals.stray_bracket        // u(A_{1) = 1
  overlong_sum         | :not_applied      | refusals.overlong_sum         // 7 knots in a sum
  missing_anchor       | :not_applied      | refusals.missing_anchor       // ∀K: u(A) = 1
}

// Reads a new result, as the form does.
pub fn read_statement(text: Str) -> Statement fails Mistake {
  for refusal in TextRefusal.all {
    if refusal.find(text) is some(mistake) { fail mistake }
  }

  statement = parse(text)
  for refusal in StatementRefusal.all {
    if refusal.find(statement) is some(mistake) { fail mistake }
  }

  statement
}

// Reads a saved result, and fails only if it's unreadable. A misused \frac fails to parse.
pub fn read_saved_statement(text: Str) -> Statement fails Mistake {
  statement = parse(text)
  for refusal in StatementRefusal.all {
    if refusal.if_saved == :unreadable and refusal.find(statement) is some(mistake) { fail mistake }
  }

  statement
}

// A saved result is blamed in the form's order, except that a stray bracket comes before a misused
// variable.
const saved_order = StatementRefusal.all.sorted_by(refusal => refusal != :stray_bracket)

// Why a saved result, which was read as this statement, can't be applied.
pub fn why_not_applied(text: Str, statement: Statement) -> Mistake? {
  for refusal in TextRefusal.all {
    if refusal.if_saved == :not_applied and refusal.find(text) is some(mistake) { return mistake }
  }

  for refusal in saved_order {
    if refusal.if_saved == :not_applied and refusal.find(statement) is some(mistake) {
      return mistake
    }
  }

  none
}
