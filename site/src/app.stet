// Unseen is a bank of interview questions. Each file in screens/ gives its own address.
import widgets/dialog
import ./layout { Layout }
import ./offering
import ./parts/look_alikes
import ./parts/notices { NotFound }
import ./parts/restore_dialog
import ./rules/bank { Bank, call_off_at, change_at }
import ./rules/offers
import ./rules/reports { save_report_at }
import ./screens/backup
import ./screens/candidate_detail
import ./screens/candidates
import ./screens/interviewer_detail
import ./screens/interviewers
import ./screens/overview
import ./screens/planner
import ./screens/question_detail
import ./screens/questions
import ./screens/retire
import ./screens/session_detail
import ./screens/sessions
import ./screens/skills
import ./store
import ./tour

claim before store.start_again(_) { dialog.confirm returned true }
claim before store.discard_unreadable(_) { dialog.confirm returned true }
claim before Bank.call_off(_, _, _) { dialog.confirm returned true }

// Only the question that shows the look-alikes can add a candidate beside them.
claim never uses Bank.add_someone_else except [look_alikes.LookAlikes]

// A restore waits for a yes to that very backup, which only the question about it can give.
claim before store.restore(restored, announced) {
  any restore_dialog.confirm_restore(offered, _) returned some(accepted) {
    offered == restored and accepted == announced
  }
}

claim never uses restore_dialog.accept_restore except [restore_dialog.RestoreQuestion]

claim before change_at(_, now, _) {
  any Clock.now returned time { time == now }
}

claim before call_off_at(_, now, _, _) {
  any Clock.now returned time { time == now }
}

claim before save_report_at(_, now, _, _, _) {
  any Clock.now returned time { time == now }
}

// A screen can edit the saved bank only through the first three of these.
claim never uses Storage.set except [
  store.change,
  store.call_off,
  store.save_report,
  store.start_again,
  store.restore,
  store.discard_unreadable,
  store.start_with_example,
  store.keep_time,
  tour.end,
]

// Every offer begins with a verdict. A screen gets them only from `offering`, which has none for a
// tab that's out of date. The last two here use them to make a bank, and show none.
claim never uses offers.verdict except [
  offering.set_for,
  offering.verdicts,
  offering.additions,
  offering.replacements,
  offering.impacts,
  offering.rebookings,
  store.first_bank,
  store.save_report,
]

view UnknownAddress() at else in Layout { <NotFound what="page"/> }
