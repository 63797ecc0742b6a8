import ./names { Name }
import ./reading { read_statement }

// How the page reads a quantity, such as u(3_1).
pub fn name_in(quantity: Str) -> Name {
  read_statement("{quantity} = 1").names()[0] catch _ { panic("{quantity} can't be read") }
}

// A result as the page shows it, or why it's refused.
pub fn echo(text: Str) -> Text {
  read_statement(text).printed() catch mistake { mistake.message }
}
