// The top of the page.
import ../desk { Volume }
import ./file_buttons { FileButtons }

pub view Masthead() {
  <header class="masthead">
    <img src="/trefoil.svg" alt="" width="40" height="40"/>
    <h1>"Bounds " <span>"Research Diary"</span></h1>
    <FileButtons/>
    <div class="segmented" role="group" aria-label="Which diary is open">
      for volume in Volume.all {
        <button aria-pressed={desk.volume == volume} on.click={desk.open(volume)}>
          {volume.label}
        </button>
      }
    </div>
  </header>
}
