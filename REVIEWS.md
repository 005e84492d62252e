# Reviews

## January 8, 2027, at be17cd8

I read the code and drove the built page in Chromium. What I tried:

- 120 random moves, corrections, retirements and bookings. The offers, refusals, counts of unseen
  families and Undo all agreed with a separate model.
- Two tabs, full storage, double clicks, odd names, the days when clocks change, dates in the years 1
  and 9999, and the preview in small windows.
- Killing the browser two seconds after a booking, which was still there afterward.
- Backups that were cut short, doubled, reformatted, or had an id twice.
- A bank of 600 questions, 2,000 candidates and 3,500 sessions, with up to 16 required skills. Nothing
  took over 2.5 seconds, and the search never gave up.

### Bugs, worst first

Each starts from the example bank.

1. **A tab that has failed to save stops following the others, and offers a family that's booked.**
   - Input: fill the browser's storage until about 1,500 characters are free. In tab A, give
     "Autocomplete" a wording of 2,800 characters, which can't be saved. In tab B, book Yuki Tanaka
     for System design, which saves "Price alerts". In tab A, without reloading, open a session for
     Yuki and System design.
   - Right: "Price alerts" isn't offered, since SPEC.md rules out a family that's booked, and README.md
     says that tabs follow each other. Failing that, tab A says that it's out of date.
   - Seen: tab A offers "Price alerts", and lists 13 sessions where 14 are saved. Its warning speaks
     only of its own unsaved changes. Even once there's room, nothing more that it does is saved.
2. **Questions picked by hand are dropped, with no message, when another tab edits one of them.**
   - Input: open a session for Yuki Tanaka and System design. Swap "Price alerts" for "Login throttle",
     and add "Autocomplete". In another tab, reword "Autocomplete", or move it to the new family "Tries".
   - Right: the set stays, with the edited question. README.md lets the bank's offer stand in only while
     the set doesn't suit the candidate, interviewer, band or length, and this one still does.
   - Seen: the set becomes "Price alerts" alone, and "Book this session" books that.
   - A retirement's preview does the same. Pick "Count the islands" for "Total downtime", and reword it
     in another tab. It's still listed, but "Warehouse robot" is now chosen.
   - So does the preview of spoiled bookings. Record that Theo Park asked Noah Fischer "Latest reading
     per sensor" and "Fails only at midnight", pick "The ignored index", and reword it in another tab.
     The choice becomes "Balance after each payment". After Undo there it jumps back, though README.md
     says that a choice that has returned to the best stays there.
3. **A required skill that's removed can't be unticked, and blocks the planner.**
   - Input: add the skill "Graphs". In another tab, open a session for Yuki Tanaka, and tick SQL and
     Graphs. Remove "Graphs" in the first tab.
   - Right: a set for SQL, which is the only skill that's shown as ticked.
   - Seen: "No fresh question is left for Unknown", with no box left to untick.
4. **A name that's only an invisible mark isn't refused as blank.**
   - Input: edit "Route a phone call", paste a zero-width space (U+200B) as its family, and save.
   - Right: it's refused. The ticket refuses a blank name, and README.md says that invisible marks don't
     make a different one.
   - Seen: the question moves to a family with no visible name. After that, clearing the field and saving
     isn't refused either. A candidate can be added under that name too.

### For the owner to decide

I saw each of these. They look deliberate, but could hurt someone.

- **Restoring an older backup takes back moves and retirements without naming them.** Retire "Diff two
  files" as leaked, and move "Frozen transfers" to "Exactly once", which Yuki Tanaka has seen. Restore
  a backup from before. The question gives the same counts for both banks, and says that no session
  would be lost. Both questions are then fresh for Yuki again.
- **A retirement's preview shows only the best four replacements,** and doesn't say that there are
  more. For "Warehouse robot" it leaves out "Course planner", which a swap in Noah Fischer's session
  lists.
- **A move that would spoil a booking is refused, with no preview.** Until staff swap that question and
  move again, the candidate stays booked for what's now known to be a variant. Moving "The nightly
  restart" to "Dependency order" shows it.
- **If two tabs save at the same instant, one change is lost,** and both say that it was saved. That
  happened in 8 of 8 scripted tries, but would be hard to do by hand.
- **Two gaps that you've settled are as README.md says.** "Amara N. Okafor" can be added, and renamed
  "Okafor, Amara", with no question. One visit with the clock ten days ahead leaves all six bookings held.
