import ../offering
import ../rules/offers { Verdict }
import ../rules/session { Brief }
import ../store

const shown: List<Verdict> = [:fresh, :already_met, :untrained, :retired]

// Accounts for every question in the band, so that nobody has to wonder why one isn't offered.
pub view Funnel(brief: Brief) {
  judged = offering.verdicts(brief) else return

  <section class="funnel">
    <h2>"The {brief.band.label} band, for this session"</h2>
    for verdict in shown {
      questions = judged.filter(it => it.0 == verdict).map(it => it.1)
      if questions.is_empty() { continue }
      <details data-verdict={verdict}>
        <summary>
          <span>"{questions.size} {describe(verdict, brief)}"</span>
          <span class="tiles" aria-hidden="true">
            for question in questions { <i title={question.title}></i> }
          </span>
        </summary>
        <p class="muted">{questions.map(question => question.title).join(" · ")}</p>
      </details>
    }
  </section>
}

fn describe(verdict: Verdict, brief: Brief) -> Text {
  directory = store.bank.directory
  match verdict {
    :fresh => "fresh and ready to ask"
    :already_met =>
      "in families that {directory.candidate_name(brief.candidate)} has seen or is booked for"
    :untrained => "outside {directory.interviewer_name(brief.interviewer)}'s training"
    :retired => "retired"
    :other_band => "in other bands"
  }
}
