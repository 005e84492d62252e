import browser
import json
import locale
import router
import storage
import uploads
import widgets/dialog
import widgets/toasts
import ../dates
import ../layout { Layout }
import ../parts/notices { show_refusal }
import ../rules/backups { has_sound_ids, read_backup }
import ../rules/bank { Bank }
import ../rules/restoring { Setbacks, setbacks }
import ../rules/session { Session }
import ../store
import ../words

const most_listed = 10

view Backup() at "/backup" in Layout {
  var unread: Text? = none
  var to_restore: Bank? = none

  live other_tabs = storage.watch("bank.unread", on.outside_change: find_unread.restart())

  task find_unread {
    restart on store.is_unreadable

    @unread = store.unread_text()
  }

  // Unlike an action, this stops when the screen is left, and takes its question with it.
  task ask_to_restore {
    run while @to_restore is some(backup)

    await restore_if_confirmed(backup)
    @to_restore = none
  }

  action ask_to_discard(text: Text) {
    skip if running

    if await dialog.confirm(
      "Discard the unreadable bank?",
      detail: "This frees its room in the browser, and can't be undone. Download it first if you may want to mend it.",
      accept: "Discard",
      is_destructive: true,
    ) {
      store.discard_unread(text) catch refusal { show_refusal(refusal) }
      find_unread.restart()
    }
  }

  action open_backup(files: List<File>) {
    skip if running

    file = files.first() else return
    if await Files.read_text(file) is some(text) and read_backup(text) is some(bank) {
      @to_restore = bank
    } else {
      toasts.show("That file isn't a backup, or it breaks the bank's rules.", kind: :error)
    }
  }

  <title>"Backup · Unseen"</title>
  <header>
    <hgroup>
      <h1>"Backup"</h1>
      <p>"The bank is kept in this browser, and nowhere else. It has {contents(store.bank)}."</p>
    </hgroup>
  </header>
  <div class="columns">
    <div class="card stack">
      <h2>"Keep a copy"</h2>
      <p>"One file holds everything. Keep it private, since it has every question."</p>
      if not has_sound_ids(store.bank) {
        <p class="alert warning">
          "This bank came from a damaged backup. A copy has to be mended before it can be restored."
        </p>
      }
      <div>
        <button
          class="primary"
          disabled={store.is_unreadable and store.bank == Bank()}
          on.click={download_bank()}
        >
          "Download a backup"
        </button>
      </div>
    </div>
    if @unread is some(text) {
      <div class="card stack">
        <h2>"Rescue a bank"</h2>
        <p>
          "This browser holds a bank that can't be read. A copy can be mended, and then restored."
        </p>
        <div class="row">
          <button on.click={download(text, "unseen-unreadable")}>"Download it as it is"</button>
          <button class="ghost" on.click={ask_to_discard(text)}>"Discard it"</button>
        </div>
      </div>
    }
    <uploads.DropZone class="card stack" on.files={open_backup(value)}>
      <h2>"Restore a copy"</h2>
      <p>"Choose a backup, or drop one here. It takes the place of this bank."</p>
      <div>
        <uploads.FileButton accept=".json" multiple={false} on.files={open_backup(value)}>
          "Choose a backup"
        </uploads.FileButton>
      </div>
    </uploads.DropZone>
    <div class="card stack">
      <h2>"Start again"</h2>
      <p>"Erase this bank, and begin with nothing or with the example."</p>
      <div class="row">
        <button on.click={ask_to_start_again(false)}>"Start an empty bank"</button>
        <button class="ghost" on.click={ask_to_start_again(true)}>"Load the example"</button>
      </div>
    </div>
  </div>
  <RestoreQuestion/>
}

fn restore_if_confirmed(backup: Bank) {
  var is_outdated = false
  loop {
    announced = await confirm_restore(backup, is_outdated) else return
    store.restore(backup, announced) catch refusal {
      if refusal == :out_of_date { return show_refusal(refusal) }
      is_outdated = true
      continue
    }

    return router.push("/")
  }
}

type Asking = closed | open(backup: Bank, is_outdated: Bool) | accepted(announced: Setbacks)

var asking = Asking.closed

// Waits for an answer, as dialog.confirm does, which can't hold a list or a download. A yes is what
// the question said would be lost or taken back.
pub fn confirm_restore(backup: Bank, is_outdated: Bool) -> Setbacks? {
  on_exit(() => @asking = :closed)
  @asking = :open(backup, is_outdated)
  await until @asking is not :open(..)
  if @asking is :accepted(announced) { announced } else { none }
}

pub fn accept_restore(announced: Setbacks) { @asking = :accepted(announced) }

pub view RestoreQuestion() {
  :open(backup, is_outdated) = @asking else return
  found = setbacks(store.bank, store.now, backup)

  <dialog.AlertDialog class="roomy" aria-label="Replace this bank?" on.close={@asking = :closed}>
    <h2>"Replace this bank?"</h2>
    <div class="stack setbacks">
      <p>{compare_with(backup)}</p>
      <Losses sessions={found.lost}/>
      <TakenBack found={found}/>
    </div>
    if is_outdated {
      <p class="alert danger" role="alert">
        "Another tab or the clock has just changed this bank. Check what would be lost now."
      </p>
    }
    <footer>
      if found != Setbacks {} {
        <button type="button" on.click={download_bank()}>"Download this bank first"</button>
      }
      <button type="button" autofocus on.click={@asking = :closed}>"Cancel"</button>
      <button type="button" class="primary danger" on.click={accept_restore(found)}>
        "Replace it"
      </button>
    </footer>
  </dialog.AlertDialog>
}

view Losses(sessions: [Session]) {
  whose = if sessions.size == 1 { "its" } else { "their" }

  <div class="stack losses">
    if sessions.is_empty() { <p>"No held or booked session would be lost."</p> }
    <Listing
      noun="session"
      fate="would be lost, and {whose} questions may be offered again"
      order="latest"
      lines={sessions.map(describe)}
    />
  </div>
}

view TakenBack(found: Setbacks) {
  <div class="stack taken-back">
    <Listing
      noun="held session"
      fate="would show a wording that wasn't asked"
      order="latest"
      lines={found.reworded.map(describe)}
    />
    <Listing
      noun="retired question"
      fate="would come back into use"
      order="oldest"
      lines={found.revived.map(it => it.title)}
    />
    <Listing
      noun="question"
      fate="would go to a family of another name"
      order="oldest"
      lines={found.moved.map(it => "{it.question.title}, from “{it.from}” to “{it.to}”")}
    />
  </div>
}

// Counts all the lines, and lists the first few.
view Listing(noun: Str, fate: Str, order: Str, lines: [Text]) {
  if lines.is_empty() { return }

  <p class="alert warning">
    "{lines.size.with_noun(noun, "{noun}s")} {fate}."
    if lines.size > most_listed { " These are the {most_listed} {order}." }
  </p>
  <ul>
    for at, line in lines[..min(lines.size, most_listed)] key at { <li>{line}</li> }
  </ul>
}

fn describe(session: Session) -> Text {
  "{words.candidate_of(session)}, {locale.date_time(session.starts)}"
}

fn compare_with(other: Bank) -> Text {
  "Its {contents(store.bank)} will be erased. The new bank has {contents(other)}."
}

fn contents(bank: Bank) -> Text {
  questions = bank.catalog.entries.size.with_noun("question", "questions")
  "{questions} and {bank.schedule.sessions.size.with_noun("session", "sessions")}"
}

fn download(text: Str, name: Str) {
  Files.download(File([text], "{name}-{dates.day_of(Clock.now())}.json"))
}

fn download_bank() { download(json.encode(store.bank), "unseen") }

action ask_to_start_again(is_example: Bool) {
  skip if running

  if await dialog.confirm(
    "Replace this bank?",
    detail: compare_with(store.first_bank(is_example)),
    accept: "Replace it",
    is_destructive: true,
  ) {
    store.start_again(is_example) catch refusal { return show_refusal(refusal) }
    router.push("/")
  }
}
