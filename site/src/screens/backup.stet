import browser
import router
import storage
import uploads
import widgets/dialog
import widgets/toasts
import ../downloads
import ../layout { Layout }
import ../parts/notices { show_refusal }
import ../parts/restore_dialog { RestoreQuestion, restore_if_confirmed }
import ../rules/backups { has_sound_ids, read_backup }
import ../rules/bank { Bank }
import ../store
import ../words

view Backup() at "/backup" in Layout {
  var unreadable: Text? = none
  var to_restore: Bank? = none

  live other_tabs = storage.watch(store.set_aside_key, on.outside_change: find_unreadable.restart())

  task find_unreadable {
    restart on store.is_unreadable

    @unreadable = store.unreadable_text()
  }

  // Unlike an action, this stops when the screen is left, and takes its question with it.
  task ask_to_restore {
    run while @to_restore is some(backup)

    await restore_if_confirmed(backup)
    @to_restore = none
  }

  action ask_to_discard(text: Text) {
    skip if running

    if await dialog.confirm(
      "Discard the unreadable bank?",
      detail: "This frees its room in the browser, and can't be undone. Download it first if you may want to mend it.",
      accept: "Discard",
      is_destructive: true,
    ) {
      store.discard_unreadable(text) catch refusal { show_refusal(refusal) }
      find_unreadable.restart()
    }
  }

  action open_backup(files: List<File>) {
    skip if running

    file = files.first() else return
    if await Files.read_text(file) is some(text) and read_backup(text) is some(bank) {
      @to_restore = bank
    } else {
      toasts.show("That file isn't a backup, or it breaks the bank's rules.", kind: :error)
    }
  }

  <title>"Backup · Unseen"</title>
  <header>
    <hgroup>
      <h1>"Backup"</h1>
      <p>
        "The bank is kept in this browser, and nowhere else. It has {words.contents(store.bank)}."
      </p>
    </hgroup>
  </header>
  <div class="columns">
    <div class="card stack">
      <h2>"Keep a copy"</h2>
      <p>"One file holds everything. Keep it private, since it has every question."</p>
      if not has_sound_ids(store.bank) {
        <p class="alert warning">
          "This bank came from a damaged backup. A copy has to be mended before it can be restored."
        </p>
      }
      <div>
        <button
          class="primary"
          disabled={store.is_unreadable and store.bank == Bank()}
          on.click={downloads.backup()}
        >
          "Download a backup"
        </button>
      </div>
    </div>
    if @unreadable is some(text) {
      <div class="card stack">
        <h2>"Rescue a bank"</h2>
        <p>
          "This browser holds a bank that can't be read. A copy can be mended, and then restored."
        </p>
        <div class="row">
          <button on.click={downloads.unreadable(text)}>"Download it as it is"</button>
          <button class="ghost" on.click={ask_to_discard(text)}>"Discard it"</button>
        </div>
      </div>
    }
    <uploads.DropZone class="card stack" on.files={open_backup(value)}>
      <h2>"Restore a copy"</h2>
      <p>"Choose a backup, or drop one here. It takes the place of this bank."</p>
      <div>
        <uploads.FileButton accept=".json" multiple={false} on.files={open_backup(value)}>
          "Choose a backup"
        </uploads.FileButton>
      </div>
    </uploads.DropZone>
    <div class="card stack">
      <h2>"Start again"</h2>
      <p>"Erase this bank, and begin with nothing or with the example."</p>
      <div class="row">
        <button on.click={ask_to_start_again(false)}>"Start an empty bank"</button>
        <button class="ghost" on.click={ask_to_start_again(true)}>"Load the example"</button>
      </div>
    </div>
  </div>
  <RestoreQuestion/>
}

action ask_to_start_again(is_example: Bool) {
  skip if running

  if await dialog.confirm(
    "Replace this bank?",
    detail: words.replacing_by(store.first_bank(is_example)),
    accept: "Replace it",
    is_destructive: true,
  ) {
    store.start_again(is_example) catch refusal { return show_refusal(refusal) }
    router.push("/")
  }
}
