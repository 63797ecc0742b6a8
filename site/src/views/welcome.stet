// What a newcomer is told.
import ../desk

pub view ExampleNotice() {
  <aside class="notice">
    <p>
      "This is a knot theorist's diary. She's narrowing down " <span class="math">"u(K)"</span>
      ", the fewest crossing changes that untie a knot. Each result is carried through all that she knows."
    </p>
    <button on.click={desk.open(:own)}>"Keep your own"</button>
  </aside>
}

pub view BlankDiary() {
  <section class="panel blank">
    <img src="/trefoil.svg" alt="" width="96" height="96"/>
    <h2>"Nothing is known yet"</h2>
    <p class="muted">
      "Log a bound such as " <code>"u(8_19) <= 3"</code> ", or a law such as "
      <code>"for all K: g_4(K) <= u(K)"</code>
      ". All that follows from your entries will appear here."
    </p>
  </section>
}
