# Unseen

A bank of interview questions that remembers who has seen what, and finds fresh, equally hard
questions for each interview. It's a web page with no server, written in Stet, whose pages are
experimental.

    stet run --watch    # serves it at http://127.0.0.1:8080 (needs Node 22.15 or later)
    stet test           # some of the page tests need Chromium
    stet prove
    stet release        # writes site/dist, whose host has to answer every path with index.html

The first visit opens an example bank.

- **Open a session.** Choose a candidate, an interviewer, a band, a length and some skills. The page
  offers a set, or says why there's none. Swap what you like, and book it.
- **Retire a question** from its own screen. A preview has replacements for each upcoming session,
  and the skills that will run short.
- **Maintain** questions, variants, skills, candidates and training from their screens, and record
  sessions that were held without a booking. Ctrl+K finds any question or person.
- **Backup** downloads the bank, restores one, or starts an empty one. The bank lives only in this
  browser, which has room for about 5 MB. One with 600 questions and 2,000 sessions took 3 MB.

## Open questions about the spec

- *May a question be replaced by another variant of its own family?* Here it may not, since the
  candidate is booked for that family. If the question goes with no replacement, they no longer are,
  and a variant can then be added by hand.
- *Is training on a question or on a family?* Here it's on a question, which is the stricter
  reading. One tick trains someone on all of a family's present variants.

## The rules, and how they're checked

These are proved, in site/src/rules:

- A candidate is never offered a question from a family that they've seen or are booked to see,
  whether in a set, as an addition or as a replacement. Every question that's new to them, in the
  band, unretired and within the interviewer's training is in the pool that offers are drawn from.
- An offered set covers the required skills within the time. A set that doesn't can't be booked.
- A replacement is in the same band and the interviewer's training, fits the time, and leaves covered
  each required skill that the old question tested.
- Whatever is edited later, a booked question stays new to its candidate, in its band, in its latest
  wording, unretired and within its interviewer's training, and its session stays within its time.
  Each change that could break this is checked, and refused if it would.
- Once a session is held, no edit changes its wording. Undo and restoring a backup put a whole other
  bank in place, and are outside that proof. Replacing the bank from the Backup screen is proved to
  ask first.
- A retirement that's refused changes nothing.

These are only tested:

- A set is found whenever there is one, by comparison with trying every subset. After 20,000 steps
  the search gives up. The planner then says so, and a swap or a retirement lists no replacement.
- What's offered or previewed is accepted as it was shown, and the order of the offers.
- The page marks sessions that have started as held before it makes any change.
- The stock counts, spotting a person who's entered twice, finding the wording for a session that's
  recorded afterward, Undo, saving, and all that the screens show.

## Choices that the spec left open

- Difficulty runs from 1 to 9, in the bands Easy (1–3), Medium (4–6) and Hard (7–9).
- Offers prefer the least used families, and replacements the nearest difficulty. A family with a
  leaked variant comes last, with a warning.
- A session counts as held from its start time. Canceling it, or saying that it didn't take place,
  makes its families new to the candidate again.
- A question can be retired with no replacement. If that leaves a skill uncovered, the session is
  marked "Needs a question".
- A skill is short when a band has fewer families than the skill's target. A family counts if it has
  an unretired question there that someone is trained on.
- Two people can share a name only if their email addresses differ.
- A question can't change family or be deleted, and nothing that a session refers to can be removed.
- Sessions that overlap get a warning, and can still be booked.
- Tabs follow each other's changes, but if two save within a few milliseconds, one may be lost.

## The code

In site/src, rules/ has the rules, with no vars or views, and store.stet saves the bank. screens/ has
a file for each address, parts/ has what they share, and example/ builds the first visit's bank.

The page uses Stet's look, data_table, diff_view, uploads, icons, avatar, dialog, toasts, shortcuts and
combobox. It leaves these, which might have fitted:

- **extra/undo** keeps a history, but going back past a session's start would change what it asked.
  So there's one step of Undo, in a toast, while the bank is otherwise unchanged.
- **tree_view** selects one row, and the training list needs a checkbox on every row.
- **sortable:** the order of a session's few questions is left to its interviewer.
- **code_view:** wordings are prose, with their line breaks kept.
- **tabs, panes, menus and tooltips:** each screen has its own address, and its few buttons are all
  in sight and labeled.
