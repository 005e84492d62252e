// The frame around every screen.
import icons { Icon }
import router
import widgets/dialog
import widgets/shortcuts
import widgets/toasts
import ./parts/finder { Finder }
import ./store
import ./words

const find = shortcuts.Command { id: true, label: "Find", keys: "mod+k" }

pub view Layout(children: view()) {
  var keys = shortcuts.Listener()
  var is_finding = false

  // Changes that couldn't be saved go with the tab, so the browser asks before it's closed or
  // reloaded. They outlast a link, which is let through.
  live leaving = router.hold_before_leaving(store.has_save_failed, "Discard the unsaved changes?")

  task follow_link {
    run while @leaving.is_held

    @leaving.go_on()
  }

  <div
    class="shell side"
    on.keydown={if @keys.press(event, [find]) is not none { @is_finding = true }}
  >
    <header>
      <a class="brand" href="/"><Icon name={icons.eye_off}/>"Unseen"</a>
      <nav>
        <a href="/" aria-current={current("")}><Icon name={icons.gauge}/>"Overview"</a>
        <a href="/sessions" aria-current={current("sessions")}>
          <Icon name={icons.calendar_days}/>"Sessions"
        </a>
        <a href="/questions" aria-current={current("questions")}>
          <Icon name={icons.library_big}/>"Questions"
        </a>
        <a href="/candidates" aria-current={current("candidates")}>
          <Icon name={icons.users}/>"Candidates"
        </a>
        <a href="/interviewers" aria-current={current("interviewers")}>
          <Icon name={icons.graduation_cap}/>"Interviewers"
        </a>
        <a href="/skills" aria-current={current("skills")}><Icon name={icons.target}/>"Skills"</a>
      </nav>
      <div class="row no-print">
        <button class="ghost small" on.click={@is_finding = true}>
          <Icon name={icons.search}/>"Find"
        </button>
        <a class="button ghost small" href="/backup">
          <Icon name={icons.database_backup}/>"Backup"
        </a>
      </div>
    </header>
    <main class="flow">
      if store.is_out_of_date {
        <p class="alert danger" role="alert">
          "{words.explain(:out_of_date)} It couldn't save your latest changes, and another tab has saved since. To keep a copy of them, download a backup first."
        </p>
      } else if store.has_save_failed {
        <p class="alert danger" role="alert">
          "This browser couldn't save your latest changes. Download a backup before you leave."
        </p>
      }
      if store.is_unreadable {
        <p class="alert danger" role="alert">
          "The bank that's saved in this browser can't be read. On the Backup screen, download it, and then restore a copy or start again."
        </p>
      }
      children()
    </main>
    if @is_finding { <Finder on.close={@is_finding = false}/> }
    <dialog.ConfirmDialog/>
    <toasts.ToastList/>
  </div>
}

fn current(section: Str) -> Literal? {
  if (router.segments().first() else "") == section { "page" } else { none }
}
