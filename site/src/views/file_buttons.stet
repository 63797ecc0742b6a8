// Saving the diary to a file, opening one, and starting again.
import browser
import icons { Icon }
import json
import uploads
import widgets/dialog
import widgets/toasts
import ../desk
import ../research/diary { read_diary }

fn download() {
  name = if desk.volume == :own { "bounds-diary" } else { "bounds-example" }
  Files.download(File([json.pretty(json.encode(desk.diary))], "{name}-{desk.today}.json"))
}

action open_file(file: File) {
  queue if running

  text = await Files.read_text(file) else ""
  opened = read_diary(text) else {
    toasts.show("That file isn't a diary from this page, so nothing has changed.", kind: :error)
    return
  }

  if not desk.is_own_blank or desk.is_unreadable {
    replaced = if desk.is_unreadable {
      "unreadable diary"
    } else if desk.own_size == 0 {
      "choice of signed names"
    } else {
      entries(desk.own_size)
    }

    detail = "Your {replaced} will give way to the file's {entries(opened.entries.size)}."
    if not await dialog.confirm(
      "Replace your diary?",
      detail: detail,
      accept: "Replace",
      is_destructive: true,
    ) {
      return
    }
  }

  desk.replace_own(opened)
}

fn entries(count: Int) -> Text { count.with_noun("entry", "entries") }

action start_again() {
  skip if running

  (question, detail, accept) = match desk.volume {
    :own => ("Erase your diary?", "Export it first if you may want it back.", "Erase it")
    :example => ("Reset the example?", "Your changes to it will be lost.", "Reset it")
  }

  if await dialog.confirm(question, detail: detail, accept: accept, is_destructive: true) {
    desk.start_again()
  }
}

pub view FileButtons() {
  <div class="row files">
    <button class="ghost" disabled={desk.diary.is_blank()} on.click={download()}>
      <Icon name={icons.download}/>"Export"
    </button>
    <uploads.FileButton
      class="ghost"
      accept=".json"
      multiple={false}
      on.files={for file in value { open_file(file) }}
    >
      <Icon name={icons.upload}/>"Import"
    </uploads.FileButton>
    <button class="ghost" disabled={desk.diary.is_blank()} on.click={start_again()}>
      <Icon name={icons.eraser}/>
      if desk.volume == :own { "Erase" } else { "Reset" }
    </button>
  </div>
}

fn rescue() {
  Files.download(File([Storage.get(:unsent, "diary") else ""], "damaged-diary.json"))
}

pub view StorageWarnings() {
  if desk.is_unreadable {
    <div class="alert danger titled" role="alert">
      <p>
        "The diary that's saved in this browser can't be read. Logging a result or marking a name"
        " will begin a new one."
      </p>
      <button on.click={rescue()}>"Download what was saved"</button>
    </div>
  }
  if desk.is_unsaved {
    <p class="alert danger" role="alert">
      "Your latest changes couldn't be saved in this browser. Export the diary to keep them."
    </p>
  }
}
