// Each contradiction, with the entries that it comes from.
import ../desk
import ../logic/knowledge { Clash }
import ../logic/waves { Fault }
import ./chain { Chain, Citation }
import ./wording { clash_text }

pub view Contradictions() {
  for clash in desk.findings.with_tentative.clashes key clash.entry {
    <Contradiction clash={clash}/>
  }
}

view Contradiction(clash: Clash) {
  live is_proved = desk.findings.proved.offered.has(clash.entry)

  // Only a proved entry puts anything in dispute, so only its other conflicts need to be shown.
  live others = if @is_proved { desk.findings.proved.known.other_sources(clash) } else { [] }

  <section class="panel contradiction {if @is_proved { "disputed" } else { "tentative" }}">
    <h2>{heading(clash.fault, @is_proved)}</h2>
    <p>
      "{clash_text(desk.findings.theory, clash)} "
      "Nothing more is drawn from #{clash.entry} while these stand together:"
    </p>
    <div class="row sources">
      for number in clash.sources() { <Citation number={number}/> }
    </div>
    <details>
      <summary>"Step by step"</summary>
      <Chain steps={clash.chain} namings={clash.namings}/>
    </details>
    if not @others.is_empty() {
      <p>"#{clash.entry} also conflicts with bounds that rest on these:"</p>
      <div class="row sources">
        for number in @others { <Citation number={number}/> }
      </div>
    }
  </section>
}

// Only crossed bounds show that an entry is wrong. True ones can run away too.
table heading(fault: Fault, is_proved: Bool) -> Str {
  :crossed | true  => "A contradiction among proved results"
  :crossed | false => "A tentative result is contradicted"
  :runaway | _     => "Results that the page can't follow"
}
