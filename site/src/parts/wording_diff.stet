import extra/diff_view
import extra/prose_diff

pub view WordingDiff(before: Str, after: Str) {
  <diff_view.Prose
    before={prose_diff.from_text(before)}
    after={prose_diff.from_text(after)}
    whole_text={true}
  />
}
