# Reviews

## January 8, 2027, at be17cd8

I read the code and drove the built page in Chromium. What I tried:

- 120 random moves, corrections, retirements and bookings. The offers, refusals, counts of unseen
  families and Undo all agreed with a separate model.
- Two tabs, full storage, double clicks, odd names, the days when clocks change, dates in the years 1
  and 9999, and the preview in small windows.
- Killing the browser two seconds after a booking, which was still there afterward.
- Backups that were cut short, doubled, reformatted, or had an id twice.
- A bank of 600 questions, 2,000 candidates and 3,500 sessions, with up to 16 required skills. Nothing
  took over 2.5 seconds, and the search never gave up.

### Bugs, worst first

Each starts from the example bank.

1. **A tab that has failed to save stops following the others, and offers a family that's booked.**
   - Input: fill the browser's storage until about 1,500 characters are free. In tab A, give
     "Autocomplete" a wording of 2,800 characters, which can't be saved. In tab B, book Yuki Tanaka
     for System design, which saves "Price alerts". In tab A, without reloading, open a session for
     Yuki and System design.
   - Right: "Price alerts" isn't offered, since SPEC.md rules out a family that's booked, and README.md
     says that tabs follow each other. Failing that, tab A says that it's out of date.
   - Seen: tab A offers "Price alerts", and lists 13 sessions where 14 are saved. Its warning speaks
     only of its own unsaved changes. Even once there's room, nothing more that it does is saved.
2. **Questions picked by hand are dropped, with no message, when another tab edits one of them.**
   - Input: open a session for Yuki Tanaka and System design. Swap "Price alerts" for "Login throttle",
     and add "Autocomplete". In another tab, reword "Autocomplete", or move it to the new family "Tries".
   - Right: the set stays, with the edited question. README.md lets the bank's offer stand in only while
     the set doesn't suit the candidate, interviewer, band or length, and this one still does.
   - Seen: the set becomes "Price alerts" alone, and "Book this session" books that.
   - A retirement's preview does the same. Pick "Count the islands" for "Total downtime", and reword it
     in another tab. It's still listed, but "Warehouse robot" is now chosen.
   - So does the preview of spoiled bookings. Record that Theo Park asked Noah Fischer "Latest reading
     per sensor" and "Fails only at midnight", pick "The ignored index", and reword it in another tab.
     The choice becomes "Balance after each payment". After Undo there it jumps back, though README.md
     says that a choice that has returned to the best stays there.
3. **A required skill that's removed can't be unticked, and blocks the planner.**
   - Input: add the skill "Graphs". In another tab, open a session for Yuki Tanaka, and tick SQL and
     Graphs. Remove "Graphs" in the first tab.
   - Right: a set for SQL, which is the only skill that's shown as ticked.
   - Seen: "No fresh question is left for Unknown", with no box left to untick.
4. **A name that's only an invisible mark isn't refused as blank.**
   - Input: edit "Route a phone call", paste a zero-width space (U+200B) as its family, and save.
   - Right: it's refused. The ticket refuses a blank name, and README.md says that invisible marks don't
     make a different one.
   - Seen: the question moves to a family with no visible name. After that, clearing the field and saving
     isn't refused either. A candidate can be added under that name too.

### For the owner to decide

I saw each of these. They look deliberate, but could hurt someone.

- **Restoring an older backup takes back moves and retirements without naming them.** Retire "Diff two
  files" as leaked, and move "Frozen transfers" to "Exactly once", which Yuki Tanaka has seen. Restore
  a backup from before. The question gives the same counts for both banks, and says that no session
  would be lost. Both questions are then fresh for Yuki again.
- **A retirement's preview shows only the best four replacements,** and doesn't say that there are
  more. For "Warehouse robot" it leaves out "Course planner", which a swap in Noah Fischer's session
  lists.
- **A move that would spoil a booking is refused, with no preview.** Until staff swap that question and
  move again, the candidate stays booked for what's now known to be a variant. Moving "The nightly
  restart" to "Dependency order" shows it.
- **If two tabs save at the same instant, one change is lost,** and both say that it was saved. That
  happened in 8 of 8 scripted tries, but would be hard to do by hand.
- **Two gaps that you've settled are as README.md says.** "Amara N. Okafor" can be added, and renamed
  "Okafor, Amara", with no question. One visit with the clock ten days ahead leaves all six bookings held.

## January 8, 2027, second review, at 2a825c3

The code hasn't changed since the review above, so I didn't repeat its cases. I drove the built page
in Chromium, and tried:

- 1,560 briefs in the planner, against a search of every set. Each offer kept the rules, each "no set"
  was true, and each shortest length was right.
- Forms left half filled or sent by Enter, odd minutes, odd addresses, and Back with a question open.
- Look-alikes in several scripts, namesakes, and the tables' search and filters with skills like "C++".
- Wordings with markup, indentation or broken characters, and rescheduling from three other zones.
- A page brought back from the browser's cache, which had followed the other tab.
- A killed browser that's reopened the next day, or was killed on its first visit. Nothing was lost.
- A saved bank that's unreadable, once and then again, or too large to set aside.
- Retiring a question that 400 sessions are booked for, among 600 questions and 3,400 sessions. The
  preview took 3.3 seconds.

### Bugs, worst first

Each starts from the example bank.

1. **A question that's typed but not picked is left out of a correction or a record, with no warning.**
   - Input: correct Yuki Tanaka's past session. Untick "Running median", type "Diff two files" in full
     under "Other questions that were asked", press Tab, write a note, and save.
   - Right: the question is added, or the form says that it hasn't been picked and saves nothing. The
     form still shows the title as Save is pressed, and a candidate's name that's typed in full does
     count. SPEC.md rules out offering a family that's been seen.
   - Seen: the correction is saved without it. The planner then offers Yuki "Diff two files", for Hard
     and Algorithms with Inés Duarte.
   - "Record a past session" does the same. For Yuki, pick "Autocomplete", type "Price alerts", and
     press "Record it". It says "The session was recorded", and Yuki is then offered "Price alerts" for
     System design. Misspelling the second title and pressing Enter also records just the first.
   - A skill that's typed but not picked in "Edit this question" is dropped too.
2. **Two names that differ only in punctuation can be added with no question.**
   - Input: in the planner, add the candidate "J.R. Smith-Jones", book System design, and press "Start
     now". Open another session, and add "JR Smith Jones".
   - Right: staff are shown the look-alike first. README.md says that names look alike if they have the
     same words, ignoring punctuation. "JR Smith-Jones" and "J.R. Smith Jones" are both asked about.
   - Seen: the second is added at once, and is offered "Price alerts", which the first has just seen.
     "Picard,Jean-Luc" and "JeanLuc Picard" aren't noticed either.
3. **If the saved bank is unreadable a second time, the rescue gives the wrong one.**
   - Input: cut the saved text to 5,000 characters, and restore a backup. Later cut it to 20,000, and
     restore again. On the Backup screen, press "Download it as it is".
   - Right: the later bank can be downloaded or discarded, as README.md says of any that can't be read.
     It's the one with the latest work.
   - Seen: the download is the earlier bank, and nothing says so. Once that's discarded, "Rescue a bank"
     is gone. The later one still takes up room in the browser, and the page can't reach it.
4. **A family that has leaked is offered although a set with none fits.**
   - Input: retire "Latest reading per sensor" as leaked. Open a session for Yuki Tanaka with Inés
     Duarte, Medium and 45 minutes, and tick System design, SQL and Concurrency.
   - Right: "Login throttle" and "The 400-query page", which can be picked by hand and booked. README.md
     says that a family with a leaked variant comes last.
   - Seen: "API rate limiter" and "Top earners by team", which has the warning about its leak. Swapping
     that one says that no question fits, so it looks as though there's no other way.
5. **People who share a name can't be told apart in the lists of sessions or of training.**
   - Input: add a second interviewer "Theo Park" and a second candidate "Noah Fischer", with new email
     addresses. Train the new Theo on "Grid search", and book the two for Algorithms.
   - Right: README.md says that lists then show their addresses.
   - Seen: Sessions, and the preview of retiring "Warehouse robot", each list Noah Fischer with Theo
     Park twice, with no address. That question's "Trained to ask it" has "Theo Park" twice. The
     Interviewer filter in Sessions has one "Theo Park", which counts the sessions of both.
6. **"Start an empty bank" doesn't replace an unreadable one, but says that it did.**
   - Input: cut the saved text short, and open the page. Its alert says to restore a copy or start
     again. Press "Start an empty bank", and "Replace it".
   - Right: an empty bank is saved, and the alert goes, as it does after a restore.
   - Seen: "The bank was replaced", but nothing is saved. The alert stays, even after a reload, until
     something is added.

### For the owner to decide

I saw each of these too. They may be deliberate, but could hurt someone.

- **A restore can change what a past session asked, while saying that none would be lost.** Download a
  backup, reword "Warehouse robot", cancel Luis Herrera's booking, and restore two days later. Noah
  Fischer's session then shows a wording that he wasn't asked, and Luis's canceled one is "Held".
- **A family that's picked from the list is saved by its name.** Pick "Dependency order" for a new
  question, and rename that family in another tab before saving. The question starts a family of its
  own with no message, and is offered to Amara Okafor, who has seen the real one.
- **Retiring a leaked question doesn't mention bookings of its variants.** For "Login throttle" the
  preview says "No upcoming session is affected", though three are booked for "API rate limiter". Each
  gets a warning on its own screen, and the overview shows none.
- **"Bring it back" erases a leak and its note, with no question.** "LRU cache" is then listed for a
  session with no warning, and once the Undo has gone, nothing says that it was ever posted.
- **A set can have a question that it doesn't need,** which uses up a family. For Noah Fischer, Easy,
  Concurrency and System design, "Slow sign-up emails" covers both, but a second question is offered.
- **Long wordings fill the browser sooner than README.md suggests.** With 1,500 characters in each
  question and three in a session, 950 sessions could be saved and 1,050 couldn't. The page does say
  so, but it has no way to remove an old session and make room.
- **The same session can be recorded twice,** with no warning that they overlap.
