// A crib of what can be written.
import icons { Icon }
import widgets/menus

const samples: List<(Text, Text)> = [
  ("An upper bound", "u(10_11) <= 3"),
  ("A lower bound", "u(10_11) > 1"),
  ("Both at once", "2 <= u(10_47) <= 3"),
  ("A relation", "u(3_1 # 4_1) <= u(3_1) + u(4_1)"),
  ("Knots that are one change apart", "|u(7_1) - u(5_1)| <= 1"),
  ("A law, for every knot that you name", "for all K: |sigma(K)|/2 <= u(K)"),
  ("Half of a sum", "for all K: u(K) <= (c(K) - 1)/2"),
  ("A multiple of an absolute value", "for all K: 2|tau(K)| <= c(K)"),
  ("A law about connected sums", "for all J, K: g(J # K) = g(J) + g(K)"),
  ("A law about mirror images", "for all K: u(K*) = u(K)"),
  ("An invariant that changes sign in a mirror", "for all K: sigma(K*) = -sigma(K)"),
]

pub view NotationHelp(on.pick: Text) {
  <menus.Popover class="ghost small" type="button" popup_label="What you can write">
    view label() { <Icon name={icons.circle_help}/> "Notation" }
    <div class="samples">
      for (meaning, sample) in samples key sample {
        <button
          type="button"
          class="plain"
          on.click={
            menus.close_popover()
            on.pick(sample)
          }
        >
          <small class="muted">{meaning}</small>
          <span class="math">{sample}</span>
        </button>
      }
      <small class="muted">
        "Call your quantities what you like. Each is a whole number: 0, 1, 2 and so on, unless you"
        " mark its name as signed, below this form. Then it can be negative, as in sigma(3_1) = -2,"
        " and even “at least 0” has to be proved."
      </small>
      <small class="muted">
        "A number from 1 to 1,000 can multiply or divide a term, an absolute value or a sum in round"
        " brackets, as in 3c(K)/2, 2|a - b| or 2(g(K) + 1). Division is exact. Write a/2, and not"
        " 1/2a. An absolute value makes up a whole side, and brackets or bars can't hold more of"
        " them, apart from a knot's. The page can't work out max, min, floor, ceil, abs or sqrt."
      </small>
      <small class="muted">
        "A final * or ^* means a mirror image, so K** is K, and (A # B)* is A* # B*. What an"
        " invariant does in a mirror is a law for you to log. Naming a knot doesn't name its mirror"
        " image."
      </small>
      <small class="muted">
        "A law's variable has to be a whole knot or summand, as in u(K) or u(J # K*). It can't be"
        " part of a knot's name, as in -K, m(K) or K11n34, or stand alone as a quantity. Nor can"
        " it be a subscript, as in a_K, or an invariant. Log such a result knot by knot, or choose"
        " another letter if you meant something fixed."
      </small>
    </div>
  </menus.Popover>
}
