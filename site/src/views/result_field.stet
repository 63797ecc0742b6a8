// The field for a result, which offers to finish the name of a quantity.
import widgets/combobox
import ../desk
import ../notation/names { Name }

const most_offered = 6

pub view ResultField(edit text: Text) {
  live start = last_name_start(@text)
  live names =
    desk.latest.theory.mentioned_by(_ => true, _ => true).map(it => desk.latest.theory.names[it])
  live offered = completions(@text[@start..], @names)
  live list = combobox.choices(@offered, on.pick: @text = "{@text[..@start]}{value} ")

  <input
    id="result"
    class="math"
    role="combobox"
    aria-label="Result"
    aria-describedby="preview"
    aria-autocomplete="list"
    aria-expanded={@list.is_showing}
    aria-controls={@list.id}
    aria-activedescendant={@list.active_id}
    placeholder="u(10_11) <= 2"
    autocomplete="off"
    autocapitalize="off"
    spellcheck="false"
    value={edit @text}
    on.input={@list.start_over()}
    on.keydown={_ = @list.press(event)}
    on.blur={@list.close()}
  />
  if @list.is_showing {
    <combobox.Listbox list={@list}>
      view row(name) { <span class="math">{name}</span> }
    </combobox.Listbox>
  }
}

// Where the name at the end of the text begins. A bracket that follows a name holds its knot, and a
// sign in there is part of the knot's name. Any other bracket holds a sum.
fn last_name_start(text: Str) -> Int {
  var start = 0, depth = 0
  for at, byte in text.bytes {
    if byte == '(' and (depth > 0 or at > start) { depth += 1 }
    if byte == ')' and depth > 0 { depth -= 1 }
    is_sign = depth == 0 and byte is ' ' | '<' | '>' | '=' | '+' | '-' | '*' | '|' | ':' | '('
    if is_sign or (at == start and byte.is_digit()) { start = at + 1 }
  }

  start
}

expect last_name_start("a <= 2g_4(3_1 # -5") == 6
expect last_name_start("a <= 2(g_4(3_1) - u(-5") == 18
expect last_name_start("(a - 1)/2 <= (g_4(T(3,4) # ") == 14

fn completions(begun: Str, names: [Name]) -> List<Text> {
  if begun.is_empty() { return [] }
  var found =
    names.map(name => name.typed()).filter(name => name.starts_with(begun) and name != begun)
  found.truncate(most_offered)
  found
}
