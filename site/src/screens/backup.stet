import browser
import json
import router
import uploads
import widgets/dialog
import widgets/toasts
import ../dates
import ../layout { Layout }
import ../rules/bank { Bank }
import ../store

view Backup() at "/backup" in Layout {
  var unread: Text? = none

  task find_unread {
    restart on store.is_unreadable

    @unread = store.unread_text()
  }

  <title>"Backup · Unseen"</title>
  <header>
    <hgroup>
      <h1>"Backup"</h1>
      <p>"The bank is kept in this browser, and nowhere else. It has {contents(store.bank)}."</p>
    </hgroup>
  </header>
  <div class="columns">
    <div class="card stack">
      <h2>"Keep a copy"</h2>
      <p>"One file holds everything. Keep it private, since it has every question."</p>
      <div>
        <button
          class="primary"
          disabled={store.is_unreadable and store.bank == Bank()}
          on.click={download(json.encode(store.bank), "unseen")}
        >
          "Download a backup"
        </button>
      </div>
    </div>
    if @unread is some(text) {
      <div class="card stack">
        <h2>"Rescue a bank"</h2>
        <p>
          "This browser holds a bank that can't be read. A copy can be mended, and then restored."
        </p>
        <div>
          <button on.click={download(text, "unseen-unreadable")}>"Download it as it is"</button>
        </div>
      </div>
    }
    <uploads.DropZone class="card stack" on.files={restore(value)}>
      <h2>"Restore a copy"</h2>
      <p>"Choose a backup, or drop one here. It takes the place of this bank."</p>
      <div>
        <uploads.FileButton accept=".json" multiple={false} on.files={restore(value)}>
          "Choose a backup"
        </uploads.FileButton>
      </div>
    </uploads.DropZone>
    <div class="card stack">
      <h2>"Start again"</h2>
      <p>"Erase this bank, and begin with nothing or with the example."</p>
      <div class="row">
        <button on.click={ask_to_replace(Bank(), false)}>"Start an empty bank"</button>
        <button class="ghost" on.click={ask_to_replace(store.example_bank(), true)}>
          "Load the example"
        </button>
      </div>
    </div>
  </div>
}

fn contents(bank: Bank) -> Text {
  questions = bank.catalog.entries.size.with_noun("question", "questions")
  "{questions} and {bank.schedule.sessions.size.with_noun("session", "sessions")}"
}

fn download(text: Str, name: Str) {
  Files.download(File([text], "{name}-{dates.day_of(Clock.now())}.json"))
}

action restore(files: List<File>) {
  skip if running

  file = files.first() else return
  if await Files.read_text(file) is some(text) and json.try_decode<Bank>(text) is some(bank) {
    ask_to_replace(bank, false)
  } else {
    toasts.show("That file isn't a backup, or it breaks the bank's rules.", kind: :error)
  }
}

action ask_to_replace(bank: Bank, is_example: Bool) {
  skip if running

  detail = "Its {contents(store.bank)} will be erased. The new bank has {contents(bank)}."
  if await dialog.confirm(
    "Replace this bank?",
    detail: detail,
    accept: "Replace it",
    is_destructive: true,
  ) {
    store.replace_bank(bank, is_example)
    router.push("/")
  }
}
