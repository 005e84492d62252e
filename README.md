# Unseen

A bank of interview questions that remembers who has seen what, and finds fresh, equally hard
questions for each interview. It's a web page with no server, written in Stet, whose pages are
experimental.

    stet run --watch    # serves it at http://127.0.0.1:8080 (needs Node 22.15 or later)
    stet test           # some of the page tests need Chromium
    stet prove
    stet release        # writes site/dist, whose host has to answer every path with index.html

The first visit opens an example bank.

- **Open a session.** Choose a candidate, an interviewer, a band, a length and some skills. The page
  offers a set, or says why there's none. Swap what you like, and book it.
- **Retire a question** from its own screen. A preview has replacements for each upcoming session,
  and the skills that will run short.
- **Correct a past session** from its own screen, to what was really asked. If that spoils a booking,
  a preview has replacements, as it does when a session is recorded.
- **Move a question** to its right family, in "Edit this question".
- **Maintain** questions, variants, skills, candidates and training from their screens, and record
  sessions that were held without a booking. Ctrl+K finds any question or person.
- **Backup** downloads the bank, restores one, or starts an empty one. The bank lives only in this
  browser, which has room for about 5 MB. One with 600 questions and 2,000 sessions took 3 MB. A
  saved bank that can't be read can be downloaded there as it is, or discarded after a question. It
  stays there when another bank, even an empty one, takes its place.

## Rules that the owner has settled

- **No candidate is added beside a look-alike unless staff have said that it's someone else.** Two
  names look alike if they have the same words in any order, ignoring capitals, accents and
  punctuation. Staff are shown each look-alike first, and can choose one, add someone else, or
  cancel. Names can't settle who someone is: a nickname, a misspelling, an initial, a middle name
  or a changed surname isn't noticed, and all is then new to that person. Renaming asks nothing.
- **Restoring a backup never loses a held or booked session without saying so first.** It replaces
  the bank, with no merging. A session is lost unless the backup has a held or booked one with the
  same candidate's name, start time and titles of asked or booked questions, in any order. The
  question counts those, lists the ten latest, and offers a download of the present bank. A candidate
  who has been renamed since has their sessions listed too.
- **A restore never changes a held session's wording, or takes back a retirement or a move, without
  saying so first,** within the matching below. The question also counts these, and lists up to ten of
  each: held sessions that the backup has with another wording for a question that was asked, retired
  questions that it has in use, and questions that it has in a family of another name. It offers the
  download if any list has something, and asks again if another tab or the clock adds to one.
- **A restore matches sessions as above, and questions by their exact titles.** That has limits:
  - A question that has been retitled since, or that the backup lacks, isn't listed, even if it was
    retired or moved. A lost session isn't also listed for its wording.
  - Families are compared by name, ignoring capitals and spaces. So each question of a renamed family
    is listed, and a move isn't if the new family has since taken the old one's name.
  - If several questions or sessions match, the one with the same address is taken. If none has it, as
    in an unrelated bank, a difference from any of them is listed.
- **No form is saved without something that it shows as entered.** While a field for questions,
  skills or trained interviewers holds text that hasn't been picked, even a whole title, nothing is
  saved or previewed. The form keeps its entries, quotes the text, and says to pick it or clear it.
  Spaces alone don't count, and Enter picks a match.
- **No tab offers a candidate a family that the saved bank says they've seen or are booked for,**
  unless its own unsaved change has freed that family and no other tab has saved since. A
  tab with changes that it couldn't save stops following the others. Once another has saved, it says
  on every screen that it's out of date. Until it's reloaded, it offers no question and accepts no
  change, but its backup can still be downloaded. If no other tab has saved, it carries on from its
  own bank, and its next save includes those changes.
- **A set with no leaked family is offered whenever one fits.** If none does, or the search for one
  gives up, the set may have one, with a warning.
- **Training is on a question.** Ticking a family trains someone on its variants that are in use,
  and a variant's own checkbox changes just that one.
- **Unticking a family ends the training on all its variants,** retired ones too.
- **A question is never replaced by a variant of its own family,** since the candidate is booked for
  that family. If it goes with no replacement, they no longer are, and a variant can be added by hand.
- **A session counts as held from its start time,** by the device's clock. So if that's set ahead,
  the bookings that it passes are held for good, and have to be called off and booked again.
- **A correction states facts.** Any question can be added, in the wording that it had at the
  session's start. At least one must end up asked, and something besides the note must change. The
  people, start, band, length and required skills stay. A session that didn't take place begins with
  nothing asked, and becomes held. A booked or canceled one can't be corrected.
- **A past session never loses a question or a word of its wording.** What wasn't asked stays under
  "Not asked". Only a correction that it lists, or "It didn't take place", changes what counts as
  asked, apart from Undo and replacing the bank.
- **Only what was asked counts as seen.** A past session may leave a skill uncovered, but never
  "Needs a question".
- **After a correction or a record, nobody is booked for a family that they've seen, or for one
  twice,** and every booking is within its band, its time and its interviewer's training. Spoiled
  questions are taken soonest booking first, in each booking's order. Each is offered what a swap
  would offer, in the bank as corrected, once the choices above it are made.
- **A correction or a record changes bookings only as its preview showed,** and no other past
  session. All of it is saved or none, and one Undo takes it back. If another tab or the clock changes
  what saving would do, that's shown first. A booking that has started is left as it is.
- **A question that's moved counts as always having been in its new family,** in past sessions too.
  Any question can move, even a retired one. Its family is chosen or named as a new question's is. It
  keeps its address, its earlier wordings, its training and any retirement. The move is saved with
  the form's other changes or not at all, and one Undo takes it all back.
- **A move changes no other question's family, and nobody's training.** After any move, the saved
  bank opens and its backup restores.
- **Leaving the family's field as it was never moves a question,** even if another tab has renamed
  the family meanwhile.
- **Every question is in exactly one family, and no family that's shown is empty.** One that has no
  question left, not even a retired one, is gone from every list and count, and its name is free.

## The rules, and how they're checked

The claims are in site/src/rules, apart from those on what the page calls, which are in app.stet and
store.stet. They cover what the rules work out and save. What a screen shows, and that a form hands
the rules what was entered, is only tested. Only the claim on new ids is about panics.

### Proved of what's offered

- A candidate is never offered a question from a family that they've seen or are booked to see,
  whether in a set, as an addition or as a replacement. Each one that's offered is also in the band,
  unretired and within the interviewer's training.
- The planner's set fits the time, and has no two variants of one family. It covers the required
  skills unless someone has changed it by hand. It can be booked just when it does cover them, given
  known people and skills, and a time that hasn't passed.
- The planner says that there's no set only if there's none, or else it says that it gave up.
- If a set with no leaked family fits, the planner's own set has none, unless a search gave up.
- The additions are all the questions that may be offered, are of another family, and fit the time.
- A replacement is of another family, fits the time, shares a skill with the old question, and leaves
  covered each required skill that it tested. Each question that would do by itself is found. If it
  takes several, one such group is found, or else the search says that it gave up.
- A retirement's preview has just the booked sessions that ask a retiring question, and finds those
  replacements for each. Its screen shows only the best four.
- A correction's or a record's preview finds those replacements for each spoiled question, and one or
  none is chosen. It's only tested that it lists the right questions in order, that its offers allow
  for the correction and the choices above, and that the choices make up the previewed booking.

### Proved of what's stored

- Booking a session adds just that session, and its families then count as met. So do a record's.
- A booked or held session stays on the schedule unless it's called off, apart from Undo and replacing
  the bank.
- No edit takes a question, a word of its wording or a correction from a past session. Only calling
  it off, or a correction, changes what counts as asked. That correction is added to its list, and
  names just the questions that changed.
- A correction leaves the session held, having asked just the questions that staff gave, and at least
  one. Its people, start, band, length and required skills stay.
- A correction or a record leaves each booking as it was, or else as it is in the preview. It changes
  no other session that has started, even if the page's timer hasn't noticed yet. If it's refused,
  none of it is saved.
- Calling a session off changes just its status, and the page asks first. A booking's candidate, band
  and required skills never change.
- Whatever is edited later, a booked question stays new to its candidate, in its band, in its latest
  wording, unretired and within its interviewer's training, and its session stays within its time.
  This holds because each change that could break it is checked at run time, and refused if it would.
- A retirement retires just the chosen questions, puts the chosen replacements in their places, and
  changes nothing else. Any edit that's refused changes nothing.
- Once a session's start time has come, no edit on the page changes its wording, its people or its
  time, even if the page's timer hasn't noticed yet.
- A question that's recorded afterward, or added by a correction, gets the wording that the bank had
  at the session's start time. Its title, skills and difficulty are the present ones.
- A question joins the family that it's given, and a name starts a new family only if none in use has
  that name. It's only tested that a variant is given its source's family, and that an untouched field
  moves nothing.
- Moving a question changes no other question, and no family's name. It keeps its address, its earlier
  wordings and its retirement. Whoever has seen it, or is booked to, has then met its new family. A
  past session changes in nothing but that question's family. That it keeps its own trained
  interviewers is only tested, since the form saves those again.
- Every question is in one family, and the list of families has just those that have a question. It's
  only tested that the screens use that list, and that a renaming can take an emptied family's name.
- A candidate is added beside a look-alike only from the dialog about look-alikes, and only if it has
  ruled out each one. That the dialog shows them and waits for an answer is only tested.
- A restore waits for a yes from the dialog about that very backup. The rules then refuse it just if
  one of the four lists has something that the dialog hadn't counted. It's only tested that the dialog
  shows those lists, that only "Replace it" gives the yes, and that the bank then matches the backup.
- Unless it was counted, a restore loses no held or booked session, and the backup has each held one
  in the words that were asked. A question whose title is still there stays retired, and in a family of
  the same name. Where several share a title or match a session, this is proved of one of them, and
  taking the right one is only tested. So is that the dialog counts nothing without cause, though
  that's proved of the search for each list.
- Unticking a family ends that interviewer's training on all its variants, and ticking it adds just
  those in use. Neither touches their training on another family.
- A new person or skill gets an id that's free, and the next id of a question or a family is free too.
  Every person and required skill of a session is in the directory, and each question that it lists,
  asked or not, is in the catalog, in the same family.

### Where those proofs stop

- Undo and the Backup screen put a whole other bank in place. So they can remove a session or a
  correction, or take back a move, a rewording or a retirement. A restore lists only the four kinds
  above, and doesn't ask about look-alikes. Starting again lists nothing.
- Undo is proved to be refused if a session has been added, has started or has had its questions
  changed since. Starting again, and discarding an unreadable bank, are proved to ask first. That
  discarding spares the bank that's shown is only tested.
- The proofs are about the bank that one tab holds. The compiler checks that screens get their
  offers only from offering.stet. That a tab notices when it's out of date, and then offers and
  changes nothing, is only tested.
- Which names count as the same, or look alike, is only tested. So is how a restore compares titles.
- The device's clock is trusted. If it's wrong, sessions start and rewordings are dated at the wrong
  time.
- A search gives up after 20,000 steps, and if nothing was found, the screen says so. That it doesn't
  give up on an ordinary bank is only tested.

### Checked at run time

A backup, or the bank that's saved in the browser, is checked as it's read. It's turned down whole if
a booking breaks the rules above, if the next id isn't free, or if it lacks a person, a question or
a skill that a session requires or the catalog mentions, or if a booked or canceled session has been
corrected.

A backup is also turned down if it lists an id twice, if a past question has an unknown skill, if a
correction names a question that its session lacks, or if an id is outside 1 to 10^15. A saved bank
with such damage still opens, and the Backup screen warns that its copies need mending. The page
refuses to give out a larger id, and giving one out is proved not to panic. That its own backups pass
these checks is only tested. A backup can still be edited in ways that keep the rules, such as a past
session's wording.

### Only tested

- A valid record, correction, edit, move or removal is accepted, and so is a retirement as it was
  previewed. A note alone is refused. Booking, recording, correcting, rewording, moving and calling off
  are compared with a plain diary, on generated steps, and the preview of spoiled bookings with swaps
  made by hand.
- After a move, the saved bank opens and its backup restores.
- Editing a question can't take a required skill from a booked session.
- The order of the offers, and the reason that's given when there's no set. A replacement of several
  questions avoids leaked families, and if one of the two searches gives up, the other's set is used.
- Counting the stock, spotting a person who's entered twice, what Undo brings back, and saving.
- What's typed in any text field of a dialog's form is saved with it, or else nothing is saved.
- A bank that's said to have replaced an unreadable one is saved, and the unreadable one is kept.
- A form doesn't save over what another tab has changed since it was opened, and the planner books
  the candidate whose name it shows.

## Choices that the spec left open

- Difficulty runs from 1 to 9, in the bands Easy (1–3), Medium (4–6) and Hard (7–9).
- Offers prefer the least used families, and replacements the nearest difficulty. A family with a
  leaked variant comes last, with a warning. A replacement of several questions avoids one as a set
  does, but it's looked for only if no single question would do, even from a leaked family.
- Canceling a session, or saying that it didn't take place, makes its families new to the candidate
  again.
- A question can be retired, or spoiled, with no replacement. If that leaves a skill uncovered, the
  booking is marked "Needs a question".
- The preview of spoiled bookings lists every replacement, best first, and Cancel returns to the form.
  A choice that has returned to the best stays there, even if it would suit again.
- A correction isn't saved if another tab has changed that session since its form was opened, or has
  moved one of its questions. A question that's added, or marked as asked again, goes after those that
  were already asked.
- If a corrected session is then said not to have taken place, all its questions are "Not asked".
- A restore doesn't count a session as lost if the backup lacks only its corrections' history.
- A skill is short when a band has fewer families than the skill's target. A family counts if it has
  an unretired question there that someone is trained on.
- Two people can share a name only if their email addresses differ, and pickers then show those.
  Capitals, kinds of space and invisible marks don't make a different name.
- Leaving a changed form, a set that was picked by hand, or a retirement's note or choices asks
  first. So does closing a tab that couldn't save. The planner's other fields go without a question.
- A hand-picked set stays as skills are ticked or unticked, and shows any that it leaves uncovered.
  "Start afresh" returns to the bank's own offer, which also stands in while the set doesn't suit
  the candidate, the interviewer, the band or the length.
- A move is refused if someone would then be booked for a family that they've seen, or for one twice.
  The form names the booking and the question to swap there first. Past sessions may repeat a family.
- Retyping a family's name with other capitals or spaces counts as leaving the field as it was.
- An emptied family's id and last name stay in the saved bank and its backups, but aren't shown.
- A new variant joins the family that its source is in when it's saved, even if that has just moved.
- A question can't be deleted, and nothing that a session refers to can be removed.
- Sessions that overlap get a warning, and can still be booked.
- Tabs follow each other's changes. Any save by another tab puts one with unsaved changes out of date,
  even if it only marks a session as held, or is then undone.

## Known limits

The reviews found these, and the owner has left them as they are. REVIEWS.md has the steps.

**Tabs**

- If two tabs save within a few milliseconds, one change may be lost, though both say that it's saved.
- If another tab edits a question that was picked by hand, the pick gives way to the bank's own offer,
  with no message. That's so in the planner and in both previews, and an Undo there can bring it back.
- If another tab removes a skill that's ticked in the planner, it can't be unticked, and no set is
  found until the planner is opened again.
- A family that's picked from the list is saved by its name. If another tab renames it first, the
  question starts a family of its own, and looks new to those who have seen the real one.

**Names**

- A name that's only an invisible mark isn't refused as blank.
- Some names that differ only in punctuation aren't noticed as look-alikes, such as "J.R. Smith-Jones"
  and "JR Smith Jones". Nor is an added initial, and renaming a candidate asks nothing.
- People who share a name can't be told apart in Sessions, its Interviewer filter, a retirement's
  preview or a question's list of trained interviewers.

**Questions and sessions**

- A retirement's preview shows the best four replacements, and doesn't say that there are more. A swap
  on the session's screen lists all.
- Retiring a leaked question doesn't mention the bookings of its variants. Each gets a warning only on
  its own screen.
- "Bring it back" erases a leak and its note, with no question.
- A move that would spoil a booking is refused with no preview. The booking keeps the variant until
  staff swap it and move again.
- A set can have a question that it doesn't need, which uses up a family.
- The same session can be recorded twice, with no warning.
- One visit with the device's clock set ahead leaves the bookings that it passes held.

**Backups and storage**

- A restore brings back a booking that has been canceled since, without saying so. If its time has
  passed, it then counts as held.
- If the saved bank is unreadable a second time, "Rescue a bank" gives the earlier one. Once the later
  one has been set aside, it takes up room, and can't be downloaded or discarded.
- Long wordings fill the browser sooner. With 1,500 characters in each question and three in a session,
  about 1,000 sessions fit, and old ones can't be removed to make room.

## The code

In site/src, rules/ has the rules, with no vars or views, and store.stet saves the bank. screens/ has
a file for each address, parts/ has what they share, offering.stet gives them their offers, and
example/ builds the first visit's bank.

The page uses Stet's look, data_table, diff_view, uploads, icons, avatar, dialog, toasts, shortcuts and
combobox. It leaves these, which might have fitted:

- **extra/undo** keeps a history, but going back past a session's start would change what it asked.
  So there's one step of Undo, in a toast, while the bank is otherwise unchanged.
- **tree_view** selects one row, and the training list needs a checkbox on every row.
- **sortable:** the order of a session's few questions is left to its interviewer.
- **code_view:** wordings are prose, with their line breaks kept.
- **tabs, panes, menus and tooltips:** each screen has its own address, and its few buttons are all
  in sight and labeled.
