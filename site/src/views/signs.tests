import test_tabs { BrowserTab, css, open_tab, wait }
import ../research/helpers { file_of }
import ../steps { import_text, log, open_diary, toast, values }

with test_tabs

fn sign(tab: BrowserTab, name: Str) {
  tab.type("Name to mark as signed", name)
  tab.click("Mark as signed")
}

fn signed(tab: BrowserTab) -> List<Text> { tab.texts(css(".signs .signed")) }

// All that the findings and the list of entries say.
fn shown(tab: BrowserTab) -> List<Text> { tab.texts(css(".findings, .journal")) }

// This was exported before there were signs.
const older_diary = `{"entries":[`
  + `{"number":1,"result":"tau(A) <= 0","note":"","marks":[{"day":"2026-03-01","status":"proved"}]},`
  + `{"number":2,"result":"tau(A) + n <= 3","note":"","marks":[{"day":"2026-03-01","status":"proved"}]}]}`

test "a sign that changes a range is asked about, holds on every day, and can be taken back" {
  set_time_limit(120s)
  tab = open_diary([])
  import_text(tab, older_diary)
  before = shown(tab)
  expect values(tab) == ["n 0 3 3 Open", "τ(A) 0 0 0 Settled"] and signed(tab) == []
  expect tab.texts(css(".day .news")) == ["Settled: τ(A) = 0."]
  sign(tab, "tau")
  expect tab.texts(css(".sign-question :is(h2, .news, li)"))
    == ["Mark τ as signed?", "Would unsettle τ(A).", "τ(A): 0 → −∞ to 0", "n: 0–3 → ≥ 0"]
  tab.click("Cancel")
  expect shown(tab) == before and signed(tab) == []
  expect tab.stored(:unsent, "diary")?.contains("τ") == false

  sign(tab, "tau")
  tab.click("Mark it")
  expect toast(tab) == "τ is now signed. No longer settled: τ(A)." and signed(tab) == ["τ"]
  expect values(tab) == ["n 0 ∞ ∞ Open", "τ(A) −∞ 0 ∞ Open"]
  expect tab.count(css(".day .news")) == 0 and tab.count(css(".entry")) == 2
  tab.type("Day to show", "0")
  expect values(tab) == ["n 0 ∞ ∞ Open", "τ(A) −∞ 0 ∞ Open"]

  tab.click("Unmark τ")
  expect tab.texts(css(".sign-question :is(h2, .news)")) == ["Unmark τ?", "Would settle τ(A) = 0."]
  tab.click("Unmark it")
  expect shown(tab) == before and signed(tab) == []
}

test "making a name unsigned warns of the contradiction, if it has a negative value" {
  set_time_limit(120s)
  tab = open_diary([])
  sign(tab, "s")
  log(tab, "s = -2")
  tab.click("Unmark s")
  expect tab.texts(css(".sign-question .news")) == [
    "A contradiction: s would be at most −2, but it's at least 0 unless it's signed.",
    "Would dispute s.",
  ]
  tab.press("escape")
  expect values(tab) == ["s −2 −2 0 Settled"] and signed(tab) == ["s"]
}

test "the question about a sign is about today, whichever day is shown, and about tentative ranges too" {
  set_time_limit(120s)
  tab = open_diary([])
  import_text(tab, file_of(["1 <= a <= 2", "b >= 0", "?b + c <= 3"]))
  tab.type("Day to show", "0")
  sign(tab, "c")
  expect tab.texts(css(".sign-question li")).first() == "b: ≥ 0 (tentatively 0–3) → ≥ 0"
}

test "a sign that changes nothing isn't asked about, and a name with a knot is refused" {
  set_time_limit(120s)
  tab = open_diary(["1 <= g_4(A) <= 2"])
  sign(tab, "g_4(A)")
  expect tab.texts(css(".signs [role=alert]"))
    == ["Write just one name, such as sigma or n, with no knot."]
  for name in [`g_{4}`, "g₄", "n"] { sign(tab, name) }
  expect signed(tab) == ["g₄", "n"] and tab.count(css(".sign-question, [role=alert]")) == 0
}

test "a sign belongs to one diary, and is worth keeping even before there's an entry" {
  set_time_limit(120s)
  tab = open_diary([])
  sign(tab, "s")
  tab.click("Example")
  expect not signed(tab).has("s")
  import_text(tab, file_of(["a <= 1"]))
  expect tab.is_visible("Your choice of signed names will give way to the file's 1 entry.")
  tab.click("Cancel")
  tab.click("My diary")
  tab.click("Export")
  tab.click("Erase")
  tab.click("Erase it")
  expect signed(tab) == []
  import_text(tab, tab.downloads()[0].text())
  expect signed(tab) == ["s"]
}

test "while one tab asks about a sign, it keeps up with another's entries and signs" {
  set_time_limit(120s)
  asking = open_diary(["a <= 0"])
  sign(asking, "a")
  other = open_tab("/")
  sign(other, "b")
  log(other, "c + a <= 0")
  expect asking.texts(css(".sign-question .news")) == ["Would unsettle a, c."]
  asking.click("Mark it")
  expect signed(other) == ["a", "b"] and other.count(css(".entry")) == 2
}

test "the diary's unsigned names are offered, and picking one doesn't make it signed yet" {
  set_time_limit(120s)
  tab = open_diary(["sigma(A) + s + s_1 + u <= 9"])
  tab.type("Name to mark as signed", "s")
  expect tab.texts(css("[role=option]")) == ["s₁"]
  tab.press("down")
  tab.press("enter")
  expect tab.value("Name to mark as signed") == "s_1" and signed(tab) == []
}

fn offers(tab: BrowserTab, text: Str) -> List<Text> {
  tab.type("Result", text)
  wait(1s)
  tab.texts(css("#preview .offer button"))
}

test "the preview offers to make a name signed, which lasts through a reload and an export" {
  set_time_limit(120s)
  tab = open_diary([])
  expect offers(tab, "sigma(3_1) = -2") == ["Mark σ as signed"]
  tab.click("Mark σ as signed")
  expect tab.texts(css("#preview p")).has("Would settle σ(3₁) = −2.")
    and tab.count(css(".offer")) == 0
  expect tab.is_focused("Result") and tab.count(css(".entry")) == 0
  tab.click("Log it")
  expect toast(tab) == "Logged #1. Settled: σ(3₁) = −2."
  for text in ["σ(4_1) <= 0", "-4 <= sigma(5_2) <= 2", "u(0_1) <= 0"] { log(tab, text) }
  expect values(tab)
    == ["u(0₁) 0 0 0 Settled", "σ(3₁) −2 −2 0 Settled", "σ(4₁) −∞ 0 ∞ Open", "σ(5₂) −4 2 6 Open"]
  expect tab.texts(css(".totals dd")).last() == "6 with 1 unbounded"
  expect tab.count(css(".contradiction")) == 0
  before = shown(tab)
  tab.reload()
  expect shown(tab) == before and signed(tab) == ["σ"]
  tab.click("Export")
  tab.click("Erase")
  tab.click("Erase it")
  expect signed(tab) == []
  import_text(tab, tab.downloads()[0].text())
  expect shown(tab) == before and signed(tab) == ["σ"]
}

test "the preview's offer asks first if it would change what's known, and keeps the result" {
  set_time_limit(120s)
  tab = open_diary(["tau(A) <= 0"])
  expect offers(tab, "tau(B) <= 0") == [] and offers(tab, "tau(B) >= -1") == ["Mark τ as signed"]
  tab.click("Mark τ as signed")
  expect tab.texts(css(".sign-question .news")) == ["Would unsettle τ(A)."]
  tab.click("Mark it")
  expect tab.value("Result") == "tau(B) >= -1" and signed(tab) == ["τ"]
}
