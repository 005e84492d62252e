// The question that's asked before a backup replaces the bank.
import locale
import router
import widgets/dialog
import ../downloads
import ../rules/bank { Bank }
import ../rules/restoring { Setbacks, setbacks }
import ../rules/session { Session }
import ../store
import ../words
import ./notices { show_refusal }

const most_listed = 10

// Asks again for as long as another tab or the clock adds to what staff were told.
pub fn restore_if_confirmed(backup: Bank) {
  var is_asked_again = false
  loop {
    announced = await confirm_restore(backup, is_asked_again) else return
    store.restore(backup, announced) catch refusal {
      if refusal == :out_of_date { return show_refusal(refusal) }
      is_asked_again = true
      continue
    }

    return router.push("/")
  }
}

type Asking = closed | open(backup: Bank, is_asked_again: Bool) | accepted(announced: Setbacks)

var asking = Asking.closed

// Waits for an answer, as dialog.confirm does, which can't hold a list or a download. A yes is what
// the question said would be lost or taken back.
pub fn confirm_restore(backup: Bank, is_asked_again: Bool) -> Setbacks? {
  on_exit(() => @asking = :closed)
  @asking = :open(backup, is_asked_again)
  await until @asking is not :open(..)
  if @asking is :accepted(announced) { announced } else { none }
}

pub fn accept_restore(announced: Setbacks) { @asking = :accepted(announced) }

pub view RestoreQuestion() {
  :open(backup, is_asked_again) = @asking else return
  found = setbacks(store.bank, store.now, backup)

  <dialog.AlertDialog class="roomy" aria-label="Replace this bank?" on.close={@asking = :closed}>
    <h2>"Replace this bank?"</h2>
    <div class="stack setbacks">
      <p>{words.replacing_by(backup)}</p>
      <SetbackLists found={found}/>
    </div>
    if is_asked_again {
      <p class="alert danger" role="alert">
        "Another tab or the clock has just changed this bank. Check what would be lost now."
      </p>
    }
    <footer>
      if found != Setbacks {} {
        <button type="button" on.click={downloads.backup()}>"Download this bank first"</button>
      }
      <button type="button" autofocus on.click={@asking = :closed}>"Cancel"</button>
      <button type="button" class="primary danger" on.click={accept_restore(found)}>
        "Replace it"
      </button>
    </footer>
  </dialog.AlertDialog>
}

view SetbackLists(found: Setbacks) {
  whose = if found.lost.size == 1 { "its" } else { "their" }

  <div class="stack losses">
    if found.lost.is_empty() { <p>"No held or booked session would be lost."</p> }
    <Listing
      noun="session"
      fate="would be lost, and {whose} questions may be offered again"
      order="latest"
      lines={found.lost.map(describe)}
    />
  </div>
  <div class="stack taken-back">
    <Listing
      noun="held session"
      fate="would show a wording that wasn't asked"
      order="latest"
      lines={found.reworded.map(describe)}
    />
    <Listing
      noun="retired question"
      fate="would come back into use"
      order="oldest"
      lines={found.revived.map(it => it.title)}
    />
    <Listing
      noun="question"
      fate="would go to a family of another name"
      order="oldest"
      lines={found.moved.map(it => "{it.question.title}, from “{it.from}” to “{it.to}”")}
    />
  </div>
}

// Counts all the lines, and lists the first few.
view Listing(noun: Str, fate: Str, order: Str, lines: [Text]) {
  if lines.is_empty() { return }

  <p class="alert warning">
    "{lines.size.with_noun(noun, "{noun}s")} {fate}."
    if lines.size > most_listed { " These are the {most_listed} {order}." }
  </p>
  <ul>
    for at, line in lines[..min(lines.size, most_listed)] key at { <li>{line}</li> }
  </ul>
}

fn describe(session: Session) -> Text {
  "{words.candidate_of(session)}, {locale.date_time(session.starts)}"
}
