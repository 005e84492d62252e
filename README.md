# Unseen

Unseen is for an interview service that reuses its questions. It keeps a bank of them, remembers
which candidate has seen what, and finds fresh, equally hard questions for each interview. It's a
web page with no server, written in Stet, whose pages are experimental.

- A **family** is a group of questions so alike that seeing one gives the others away. Its questions
  are called **variants**. "API rate limiter" and "Login throttle" are both in "Rate limiting".
- A **band** is a range of difficulty: Easy is 1 to 3, Medium is 4 to 6, and Hard is 7 to 9.
- A **session** is one interview, with a candidate, an interviewer, a band, a length and the skills
  that it has to test. Its questions are its **set**. Until it starts, it's a **booking**.
- A question is **retired** when it has leaked or is no longer wanted.

## Running it

You need Stet, and Node 22.15 or later.

    stet run --watch    # serves it at http://127.0.0.1:8080
    stet test           # some of the page tests need Chromium
    stet prove
    stet release        # writes site/dist, whose host has to answer every path with index.html

### An example

The first visit opens an example bank, whose sessions are dated from that day. If you've been here
before, go to **Backup**, and press **Load the example** and **Replace it**. That erases your bank.

1. On the **Overview**, press **Open a session**. Choose Yuki Tanaka as the candidate, and tick
   **System design**. The page offers "Price alerts". Press **Book this session**.
2. Do the same again. Yuki is booked for that family now, so the page offers "API rate limiter".
   Book that too.
3. Do it a third time. The page says "No fresh question is left for System design." It doesn't offer
   "Login throttle", because that's a variant of "API rate limiter".
4. Now say that a question has leaked. In **Questions**, search for "Total downtime", open it, and
   press **Retire…**. The preview shows that Omar Haddad is booked for it, and chooses "Warehouse
   robot" in its place. Press **Retire 1 question**. His booking changes, and Luis Herrera's past
   session still shows the question as it was asked.

Questions, candidates, interviewers and skills each have a screen, and Ctrl+K finds any question or
person. To keep a bank of your own, press **Start an empty bank** on the Backup screen, and the
overview will say what to add first.

## Rules that must always hold

1. A candidate is never offered a question from a family that they've seen or are booked to see.
2. A replacement stays within the same band and the interviewer's training.
3. A past session keeps the wording that was actually asked, and never loses a question.
4. No change leaves anyone booked for a family that they've seen, or for one twice. Every booking
   stays within its band, its length and its interviewer's training.
5. A correction or a record of a past session changes bookings only as its preview showed, and
   changes no other past session.
6. Every question is in exactly one family, and no family that's shown is empty. Moving a question
   changes no other question's family and nobody's training, and leaves a bank that opens and
   restores.
7. No candidate is added beside one with a look-alike name, unless staff have said that it's someone
   else.
8. No form is saved without something that it shows as entered.
9. No tab offers a candidate a family that the saved bank says they've seen or are booked for. The
   one exception is a family that only the tab's own unsaved change has freed, which it may offer
   while no other tab has saved.
10. Restoring a backup never loses a held or booked session, changes a held session's wording, or
    takes back a retirement or a move, without saying so first. That's so within the matching that
    [Backups](#backups) describes.

## What's proved, and what's only tested

Rules 1 to 7 and 10 are proved, as far as the topics below say. Rules 8 and 9 are only tested, and
so is that a bank opens and restores after a move. Each topic gives its **proved** rules, and then
those that are **only tested**. The proofs stop in these places.

- They cover what one tab works out and saves. What a screen shows, that a form hands over what was
  entered, and that a valid change is accepted, are only tested.
- They trust the device's clock, which starts sessions and dates rewordings.
- Undo and the Backup screen put a whole other bank in place. So they can remove a session or a
  correction, or take back a move, a rewording or a retirement.
- Only the claim on new ids is about panics.

## The other rules, by topic

### Offers

Proved:

- Whatever is offered is new to the candidate, in the band, unretired and within the interviewer's
  training. Every such question of another family that fits the time can be added to a set.
- The planner's set fits the time, has no two variants of one family, and covers the required skills
  unless it was changed by hand. Given known people and skills, and a time that hasn't passed, it
  can be booked just when it covers them.
- Unless a search gives up, a set is offered whenever one fits, and it has no leaked family if such
  a set fits.

Only tested:

- Offers prefer the least used families. A leaked family comes last, with a warning.
- If there's no set, the page says why. A search gives up after 20,000 steps, which an ordinary bank
  doesn't need, and the page says so if nothing was found.
- The planner books the candidate whose name it shows.
- A hand-picked set stays as skills are ticked or unticked, and shows any that it leaves uncovered.
  "Start afresh" returns to the bank's own offer, which also stands in while the set doesn't suit
  the candidate, the interviewer, the band or the length.

Known limit: a set can have a question that it doesn't need, which uses up a family.

### Replacing and retiring

Proved:

- A replacement is of another family, fits the time, shares a skill with the old question, and
  leaves covered each required skill that it tested. Each question that would do by itself is found.
  If it takes several, one such group is found, or the search says that it gave up.
- A retirement's preview has just the bookings that ask a retiring question, with those
  replacements. Saving it retires just the chosen questions, makes the chosen swaps, and changes
  nothing else.

Only tested:

- The nearest difficulty comes first. A group is looked for only if no single question would do,
  even from a leaked family. It avoids leaked families as a set does, and if one of the two searches
  gives up, the other's group is used.
- A question can go with no replacement, and a variant of it can then be added by hand. If a skill
  is left uncovered, the booking is marked "Needs a question".
- The preview shows which skills run short, which is when a band has fewer families than the skill's
  target. A family counts if it has an unretired question there that someone is trained on.

Known limits:

- The preview shows the best four replacements, and doesn't say that there are more. A swap on the
  session's screen lists them all.
- Retiring a leaked question doesn't mention the bookings of its variants. Each gets a warning only
  on its own screen.
- "Bring it back" erases a leak and its note, with no question.

### Sessions

Proved:

- Booking or recording adds just that session, and its families then count as met.
- A session stays unless it's called off, which asks first and changes just its status. A booking's
  candidate, band and required skills never change.
- A booked question stays unretired and in its latest wording. That and rule 4 hold because each
  change is checked as it's made. A change that's refused changes nothing.
- Once a session's start time has come, no edit changes its wording, its people or its time, even if
  the page's timer hasn't noticed yet.
- A session's people, required skills and questions are all in the bank, each question in its
  family.

Only tested:

- A session counts as held from its start time. Canceling it, or saying that it didn't take place,
  makes its families new to the candidate again.
- Sessions that overlap get a warning, and can still be booked.
- Editing a question can't take a required skill from a booking. A question can't be deleted, and
  nothing that a session refers to can be removed.

Known limit: one visit with the clock set ahead leaves the bookings that it passes held for good.
They have to be called off and booked again.

### Recording and correcting the past

A session that was held without a booking is recorded from Sessions, and a past one is corrected
from its own screen. A booking is **spoiled** if the candidate turns out to have seen one of its
families.

Proved:

- Only calling a past session off, or a correction, changes what counts as asked. It keeps every
  correction, and each names just the questions that changed.
- A correction leaves the session held, having asked just the questions that staff gave, and at
  least one. Its people, start, band, length and required skills stay.
- A question that's recorded or added gets the wording that it had at the session's start, with its
  present title, skills and difficulty.
- A preview finds the replacements for each spoiled question, and one or none is chosen. All of it
  is saved or none, and a booking that has started is left as it is.

Only tested:

- Any question can be added, but a note alone isn't a correction, and a booked or canceled session
  can't have one. A question that's added, or marked as asked again, goes after those already asked.
- Only what was asked counts as seen, and the rest stays under "Not asked". A past session may leave
  a skill uncovered, but never "Needs a question".
- A session that didn't take place begins its correction with nothing asked. If a corrected session
  is said not to have taken place, all its questions are "Not asked".
- The preview takes spoiled questions soonest booking first, in each booking's order. Each is
  offered all that a swap would offer, best first, in the bank as corrected and after the choices
  above it, and those choices make up the booking. One that has returned to the best stays there,
  even if it would suit again. Cancel returns to the form, and one Undo takes back everything.
- If another tab or the clock changes what saving would do, that's shown first. A correction isn't
  saved if another tab has changed that session, or moved one of its questions, since its form
  opened.

Known limit: the same session can be recorded twice, with no warning.

### Families and moving

Proved:

- A question joins the family that it's given, and a name starts a new family only if none in use
  has it.
- A moved question counts as always having been in its new family, and past sessions change in
  nothing else. It keeps its address, its earlier wordings and any retirement, and no family is
  renamed.
- The list of families has just those that have a question, even a retired one.

Only tested:

- Any question, even a retired one, can be moved in "Edit this question", and keeps its training.
  The move is saved with the form's other changes or not at all, and one Undo takes it all back.
- A move that would break rule 4 is refused, and the form names the booking and the question to swap
  there first. Past sessions may repeat a family.
- Leaving the family's field as it was never moves a question, even if another tab has renamed the
  family. Retyping the name with other capitals or spaces counts as leaving it.
- A new variant joins the family that its source is in when it's saved, even if that has just moved.
- An emptied family is gone from every screen and count, and its name is free. Its id and last name
  stay in the saved bank and its backups.

Known limits:

- A move that would spoil a booking has no preview. The booking keeps the variant until staff swap
  it and move again.
- A family that's picked from the list is saved by its name. If another tab renames it first, the
  question starts a family of its own, and looks new to those who have seen the real one.

### People, names and training

Proved:

- A candidate is added beside a look-alike only from the dialog about them, once it has ruled out
  each.
- Training is on a question. Ticking a family trains someone on its variants that are in use, and
  unticking it ends the training on them all, retired ones too. Neither touches another family.
- A new person, skill, question or family gets an id that's free.

Only tested:

- Capitals, kinds of space and invisible marks don't make a different name. Two people can share a
  name only if their email addresses differ, and pickers then show those.
- Two names look alike if they have the same words in any order, ignoring capitals, accents and
  punctuation. Staff are shown each look-alike, and can choose one, add someone else, or cancel.
- A variant's own checkbox changes just that one's training.

Known limits:

- A nickname, a misspelling, an initial, a middle name or a changed surname isn't noticed, and all
  is then new to that person. Nor are some names that differ only in punctuation, such as "J.R.
  Smith-Jones" and "JR Smith Jones". Renaming a candidate asks nothing.
- A name that's only an invisible mark isn't refused as blank.
- People who share a name can't be told apart in Sessions, its Interviewer filter, a retirement's
  preview or a question's list of trained interviewers.

### Forms and Undo

Proved:

- Undo is refused if a session has been added, has started or has had its questions changed since.

Only tested:

- There's one step of Undo, in a toast, while the bank is otherwise unchanged.
- While a field for questions, skills or trained interviewers holds text that hasn't been picked,
  even a whole title, nothing is saved or previewed. The form keeps its entries, quotes the text,
  and says to pick it or clear it. Spaces alone don't count, and Enter picks a match.
- Leaving a changed form, a hand-picked set, or a retirement's note or choices asks first. The
  planner's other fields go without a question.
- A form doesn't save over what another tab has changed since it was opened.

### Tabs and storage

The bank lives only in this browser, which has room for about 5 MB. One with 600 questions and 2,000
sessions took 3 MB.

Proved:

- Discarding an unreadable bank asks first.

Only tested:

- Tabs follow each other's changes, except one with changes that it couldn't save, and closing that
  asks first. While no other tab has saved, it carries on from its own bank, so it may offer a
  family that only its own unsaved change has freed. Its next save includes those changes.
- Once another tab has saved, even just to mark a session as held or to make a change that it then
  undoes, that tab says on every screen that it's out of date. Until it's reloaded, it offers no
  question and accepts no change, but its backup can still be downloaded.
- A saved bank that can't be read can be downloaded as it is from the Backup screen, or discarded,
  which spares the bank that's shown. It's kept when another bank, even an empty one, is saved in
  its place.

Known limits:

- If two tabs save within a few milliseconds, one change may be lost, though both say that it's
  saved.
- If another tab edits a question that was picked by hand, the pick gives way to the bank's own
  offer, with no message. That's so in the planner and in both previews, and an Undo there can bring
  it back.
- If another tab removes a skill that's ticked in the planner, it can't be unticked, and no set is
  found until the planner is opened again.
- If the saved bank is unreadable a second time, "Rescue a bank" gives the earlier one. Once the
  later one has been set aside, it takes up room, and can't be downloaded or discarded.
- Long wordings fill the browser sooner. With 1,500 characters in each question and three in a
  session, about 1,000 sessions fit, and old ones can't be removed to make room.

### Backups

A restore first asks a question, with four lists: held or booked sessions that would be lost, held
sessions whose asked wording would change, retired questions that would come back, and questions
that would go to a family of another name. A session is lost unless the backup has a held or booked
one with the same candidate's name, start and titles of asked or booked questions, in any order.
Questions are matched by their exact titles, and families by name, ignoring capitals and spaces.

Proved:

- A restore waits for a yes about that very backup. It's then refused just if a list has something
  that the question hadn't counted. Starting again asks first too.
- Unless it was counted, no held or booked session is lost, and the backup has each held one in the
  words that were asked. A question whose title is still there stays retired, and in a family of the
  same name. Where several match, this is proved of one of them.
- The search for each list finds nothing without cause.

Only tested:

- Names and titles are compared as described above. If several questions or sessions match, the one
  with the same address is taken. If none has it, as in an unrelated bank, a difference from any of
  them is listed.
- The question counts each list and shows up to ten of it, the latest sessions first. A lost session
  isn't also listed for its wording, and one that lacks only its corrections isn't lost. If any list
  has something, a download of the present bank is offered. If another tab or the clock adds to one,
  it asks again.
- Only "Replace it" gives the yes, and the bank then matches the backup, with no merging and no
  question about look-alikes. Starting again lists nothing.
- The page's own backups pass the checks below.

Checked whenever one is read:

- A backup or a saved bank is turned down whole if a booking breaks the rules, if the next id isn't
  free, if it lacks a person, a question or a skill that a session requires or a question mentions,
  or if a booked or canceled session has been corrected.
- A backup is also turned down if it lists an id twice, if a past question has an unknown skill, if
  a correction names a question that its session lacks, or if an id is outside 1 to 10^15, the most
  that the page gives out. A saved bank with such damage still opens, with a warning on the Backup
  screen.

Known limits:

- A question that has been retitled since, or that the backup lacks, isn't listed, even if it was
  retired or moved.
- A renamed candidate's sessions are all listed, and so are a renamed family's questions. A move
  isn't if the new family has since taken the old one's name.
- A restore brings back a booking that has been canceled since, without saying so. If its time has
  passed, it then counts as held.
- A backup can be edited in ways that keep the rules, such as a past session's wording.

## The code

The code is in site/src, with each file's tests beside it.

- rules/ has the rules and their claims, with no vars or views. The claims on what the page calls
  are in app.stet and store/changes.stet.
- store.stet saves the bank. Its parts in store/ make changes with their Undo, notice that the tab
  is out of date, and keep an unreadable bank.
- screens/ has a file for each address, and parts/ has their forms, dialogs and cards. The compiler
  checks that they get their offers only from offering.stet.
- example/ builds the first visit's bank, and tour.stet remembers whether to introduce it.
- page_helpers.tests has what the page tests share, and rules/helpers.tests builds small banks.
  rules/bank.tests compares the bank with a plain diary, on generated steps.

The page uses Stet's look, data_table, diff_view, uploads, icons, avatar, dialog, toasts, shortcuts
and combobox. It leaves these parts, which might have fitted.

- **extra/undo** keeps a history, but going back past a session's start would change what it asked.
- **tree_view** selects one row, and the training list needs a checkbox on every row.
- **sortable** isn't needed, since the order of a session's few questions is left to its
  interviewer.
- **code_view** is for code, and wordings are prose, with their line breaks kept.
- **tabs, panes, menus and tooltips** aren't needed, since each screen has its own address, and its
  few buttons are all in sight and labeled.
