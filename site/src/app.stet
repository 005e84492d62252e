// Unseen is a bank of interview questions. Each file in screens/ gives its own address.
import widgets/dialog
import ./layout { Layout }
import ./parts/notices { NotFound }
import ./screens/backup
import ./screens/candidate_detail
import ./screens/candidates
import ./screens/interviewer_detail
import ./screens/interviewers
import ./screens/overview
import ./screens/planner
import ./screens/question_detail
import ./screens/questions
import ./screens/retire
import ./screens/session_detail
import ./screens/sessions
import ./screens/skills
import ./store

claim before store.replace_bank(_, _) { dialog.confirm returned true }

view UnknownAddress() at else in Layout { <NotFound what="page"/> }
