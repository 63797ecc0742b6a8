// Notices when a result suggests that a name should be signed.
import ../notation/statements { Statement }
import ./translation { Quantities }

// The names of the quantities that a result bounds below 0, each with no other in the comparison.
pub fn bounded_below_zero(statement: Statement) -> Set<Text> {
  var quantities = Quantities(), found = Set<Text>()
  for inequality in quantities.translate(statement.relations) {
    if inequality.terms.size != 1 or inequality.is_stand_in { continue }
    if inequality.rule_for(0, 0).conclusion([]) is some(bound) and bound.value < 0 {
      found.add(quantities.names[bound.quantity].invariant)
    }
  }

  found
}
