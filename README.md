# Alarm Cause and Effect

An editable diagram of what each fire alarm device should set off. It uses an inspector's test
results to narrow down where a fault lies. It runs in the browser, with no server, and is written in
Stet, whose pages are experimental. It has only been tried in Chromium.

    stet run --watch    # serves the page, and prints its address
    stet test
    stet prove

## Using it

It opens on a made-up library. The corridor detector was tripped, the bells rang, and two fire doors
stayed open. Follow **Try next** twice, marking what it names as worked, and the four hatched links
come down to one.

- **Test.** Choose a detector, and all that it should operate is highlighted. Mark each bell, door
  and fan as worked or failed. Select any link to see the result that proves or accuses it.
  Without a pointer, Tab to the links and use the arrow keys.
- **Same as…**, under "Mark what happened", fills in the chosen detector's checklist from another
  detector whose test went the same way.
- **Repair.** Select any link or part and choose **Record a repair**, or press R. The wrench beside
  a lead does the same. Table 3 shows how each repair stands, and can withdraw it.
- **Edit.** Add parts, drag from a ⊕ to link them, and drag them to move them. The side panel and
  the arrow keys do the same without a pointer. Removing a part that has results asks first.
- **Sheet** saves or opens a file, prints, clears the results or starts afresh, and asks before it
  discards your work. Every change is kept in the browser. The last 200 can be undone, until a reload
  or a change in another tab.

## The rules

A *check* is one detector and one piece of equipment, and its *result* is what the equipment did when
the detector was tripped. Its *route* is every link that the signal could cross between the two. A
repair *touches* the earlier results whose routes included what was repaired. A result is *current*
if it isn't stale and no repair has touched it. A *suspect* link is one that the drawing hatches.

These rules are proved, for any wiring, results and repairs.

| Rule | Where, in site/src |
|-|-|
| A link is proved just when a current success had no way round it. | diagnosis.stet |
| A link is suspect just when it isn't proved, and is on the route of a current failure. | diagnosis.stet |
| If what's marked as worked really does work, no broken link is ever called proved. | diagnosis.stet |
| A result is stale just while its route differs from the one that it was seen on, so putting the wiring back restores it. Otherwise it reads as RETEST just if a repair touched it. | logbook.stet |
| Summed up over all its detectors, equipment reads as untested just when it has no result, and never as worked while any result is a failure. Failures come before successes. Within each, a current result comes first, then RETEST, then STALE. | logbook.stet |
| Marking or rubbing out one result changes no other, and no part or link. | sheet.stet |
| "Same as…" offers just the other detectors that would fill in a mark, once each, lowest number first. It copies just that detector's current results, for the equipment that's wired to the chosen one and still to do. | copying.stet |
| A pick from "Same as…" makes the marks that were offered, and changes nothing else. If the sheet would now give different marks, it makes none. It never changes another detector's result, one that isn't wired, or one that reads as worked or failed. | copying.stet |
| Any link or part on the drawing can be repaired. The repair keeps the date and note that it's given, the parts' names, and just the results that it touches. Those stop counting, and no other result or repair changes. | sheet.stet, logbook.stet |
| Marking, rubbing out and each edit to the parts and links leave every repair as it was. No repair mentions a new part. | sheet.stet |
| Withdrawing a repair keeps the other repairs and every result. A result is then touched just if one of the others touched it. | sheet.stet |
| Each repair has the first status that applies, of the four under Repairs below. If it's VERIFIED, each failure that it touched has been marked as worked since, and a success marked since had no way round it. | verifying.stet |
| For a retest, Try next picks the detector with the most failures to retest, and then the lowest number. It names all of that detector's retests, and nothing else. | advice.stet |
| A detector counts as failed just when one of its wired checks reads as failed, and as done just when they all read as worked. One that's wired to no equipment counts as neither. | results.stet |
| The wiring never has a loop, and a refused link changes nothing. A link between two parts is refused just if it would form a loop, is already there, goes into a detector or comes out of equipment. | wiring.stet, sheet.stet |
| Adding, linking, unlinking, renaming and moving never alter what was observed. No result mentions a new part, even on its route. | sheet.stet |
| Removing a part takes its own links and results, and nothing else. Of the other current results, just those that passed through it go stale. Removing a link makes stale just those that crossed it. | sheet.stet |
| The list behind the checklist, the matrix and the advice has one line for each check that's wired or has a result. Each line has the right reading and says rightly whether it's wired, and one that isn't wired reads as stale. | results.stet |
| Each suspect is ranked once, by how many failures had no way round it. If one broken link is behind all that was seen, and something failed, that link is a suspect and explains every failure. | advice.stet |
| A failure is called a contradiction just when its signal had a way through that's been seen to work. That way may use proved links, and the links of one success, so long as there's a way whichever branch that success took. If breaks in unproved links account for all that was seen, nothing is called a contradiction. | clashes.stet, gaps.stet |
| A part could be dead just when every failure needed it and no success did. | advice.stet |
| While any wired check is still to do, there's a next test, and it asks only for such checks. To narrow the suspects, it never asks for a check that one failure alone shows is bound to fail. If breaks in unproved links account for the failures, a check that would really work is never judged bound to fail. | advice.stet, clashes.stet |
| A new part is offered a free cell just when there's one that it may stand in, and a number for it. | placing.stet |
| Clearing the results, starting afresh and opening a file need her consent, unless the sheet is the untouched example or has no parts and no repairs, or nothing would change. Consent holds only for the very sheet that she was asked about. Without it, those commands lose none of her own parts, results or repairs. | discarding.stet |
| Removing a part needs her consent just when it has results of its own, even in the untouched example. Consent holds only for the very sheet that she was asked about, and without it no result is lost. Apart from Undo, Redo and the commands above, the page has no other way to remove a part. | discarding.stet, app.stet |
| Any sheet that's written out reads back with the same parts, links, results and repairs. A file that opens, even one written by hand, has no loop, no two parts in a cell, and no link or result for a missing part. It keeps every result and repair that's in it, and is refused if it has two results for one check, even if they agree. | saved.stet, sheet.stet |

paths.stet defines the words that those claims use, apart from the code that searches the wiring.

**Where the proofs stop.** They're about functions on plain values, and calls that return. None says
what a view draws, which values a view or a handler passes in, or that a call ends without a panic.
The proof about saving ends at the text, and takes the browser's storage, files and JSON parser on
trust. Which kinds of part send and receive, and which columns they stand in, is taken from
parts.stet as it's written.

Two of the rules promise less than they may seem to:
- **"Marked since" a repair includes a mark that "Same as…" has copied since,** even from a test made
  before the repair. So VERIFIED doesn't show that anyone tripped the detector again.
- **Contradictions, and checks that are bound to fail, are judged one failure at a time.** If one
  failure rules out one branch of a check and a second rules out the other, Try next may still ask
  for that check, and its success isn't called a contradiction.

**Only tested:**

| What | How, in site/src |
|-|-|
| The hatching, trace, stamps on screen and on paper, checklist, matrix, leads, cautions, detectors' buttons, failures for another detector and the statuses in Table 3, what the page hands to the advice, and that retests come first | whole_page.tests compares nine made-up buildings with a plain model, expected.tests. Other page tests use the example. |
| Which detector is best to try next, and the evidence that's named for a link | advice.tests and evidence.tests compare generated buildings with that model. |
| That a whole run of marks, repairs, withdrawals and rewiring goes by the order of work | diary.tests compares generated runs with a model that keeps every step. |
| The form for a repair, its date, the rest of Table 3, the reason for NOT PROVED, the repairs that the checklist names, and the question before withdrawing | recording.tests, repairs.tests, verifying.tests, withdrawing.tests |
| What the "Same as…" menu shows and hands to those rules, its notice, its one step for Undo, its keys, and that it fits a phone and isn't printed | same_as.tests. whole_page.tests compares the menu with the model, and copying.tests compares a pick with marking by hand. |
| That the findings stay in view, and that old files open | app.tests, saved.tests |
| Undo and Redo, for each kind of change, and Undo's 200 steps | job.tests |
| Keeping each change in the browser, with a second tab, or storage that's full, cleared or unreadable, and opening files | job.tests, sheet_menu.tests, and a `tested claim` in job.stet |
| That the Sheet menu goes by the rule on consent, which sheet each command leaves, what its question says, and that cancelling or saving changes nothing | sheet_menu.tests, wording.tests |
| That the question before removing a part is shown, counts what would go, and passes on her answer | removing.tests |
| Which link or part a click or tap selects, that it moves nothing, where a drag ends, and what a swipe does | pointing.tests, dragging.tests and drawing.tests press on drawn points, in Chromium. Touch is emulated. |
| That each tab keeps its detector through a reload | tracing.tests |
| That the tables and the stamps fit the paper, and that names aren't cut off | schedules.tests, stamp.tests and paper.tests measure them. |
| The other handlers, the keys, the wording and the layout of the wires | The .tests file beside each |

**Checked at run time:** a file, or the browser's copy, is drawn again an edit at a time, and is
refused as a whole if any edit is, or if a repair's record disagrees with the results before it.

## Same as…

- **It fills in what's still to do:** each check that's wired to the chosen detector, and reads as
  UNTESTED, STALE or RETEST. One that reads as worked or failed keeps its result.
- **It copies only current results.** Equipment takes what it reads as for the other detector, if
  that's worked or failed, and is otherwise left as it is. A result that reads as STALE or RETEST
  isn't copied, since that would make it count again. The two detectors needn't share a zone.
- **The menu** lists each other detector that would fill in a mark, lowest number first, as in
  "3 Corridor · 4 marks". If there's none, its button is disabled. It isn't printed.
- **A pick asks no question,** and is one step for Undo. The chosen detector stays chosen, and a
  notice counts what was marked as worked and as failed. In a long round, that notice can cover part
  of Try next for a few seconds.
- **The new marks are the chosen detector's own,** as if she had just made them by hand: on its own
  routes, and after every repair so far. Changing or removing the other detector leaves them alone.
- **It makes just the marks that the menu counted.** If another tab has changed what they'd be, and
  this one hadn't yet shown that, nothing is marked, and the page says so.

## Repairs

- **A repair touches** each result marked before it whose route, as it was when marked, includes the
  repaired link or part, ends included. Successes and stale results count too. "Before" goes by the
  order of work, never the clock. A result that had already been replaced or rubbed out isn't touched.
- **A touched result reads as RETEST** until it's marked again or rubbed out, or as STALE while its
  route differs. It proves, hatches and contradicts nothing. Beside a RETEST, the checklist names
  all that has been repaired on its route since.
- **Try next puts retests first.** It picks the detector with the most failures reading RETEST, then
  the lowest number, and names all of its RETEST equipment.
- **Table 3** lists the repairs, oldest first. Each keeps the local date on which it was recorded, its
  note, the failures that it touched, and the numbers and names that the parts had then. Its status
  is the first that applies:
  1. FAILED RETEST: a check that it touched now reads as failed.
  2. AWAITING RETEST: one is still wired, and doesn't read as worked.
  3. VERIFIED: every failure that it touched now reads as worked, and some current success had no
     way round the repaired link or part.
  4. NOT PROVED, with the reason.
- **Withdrawing a repair** asks first. Results then read as if it had never been recorded, and later
  marks stay. Recording and withdrawing are each one step for Undo.
- **Repairs are kept** in the browser and in files, and old sheets open with none. "Clear all results"
  clears them too. The questions before discarding count them, and protect them even on a sheet that
  has no parts left.
- **If another tab changes the drawing** while the form is open, nothing is recorded until she tries
  again. If it changes the sheet at all while she's asked about withdrawing, nothing is withdrawn.

## Clicks, taps and swipes

- **A click or tap on or beside a link selects the one whose line is nearest,** at any zoom, under
  Test and Edit. Where lines cross or merge, it may be any of the nearest. "Beside" is about as
  far as its highlight reaches, and never under 8 pixels. A part that's drawn over a link comes first.
- **Under Edit, a press on a part that barely moves selects it,** and moves and links nothing. That's
  up to 8 pixels on the screen for a mouse, and 15 for a finger or a pen. Any further is a drag,
  which ends where it's let go. Either way, the part is selected only then.
- **A swipe that begins off the parts and the ⊕s does the same under Edit as under Test.** It
  scrolls the page, or pans the drawing if that's zoomed. So if a zoomed drawing fills the screen,
  pinch it back out, and then swipe to the side panel or Undo.

## Other rules and limits

- **Results go stale one at a time.** Rewiring a door doesn't spoil what the bells did in the same
  test. Drawing a removed link again restores a result, as Undo does, but a new part never stands in
  for a removed one.
- **Removing a detector or equipment removes its own results,** so if it has any, the page asks
  first. The question names the part, and counts its results and the failures among them, STALE and
  RETEST included. Cancel has the focus, and Escape cancels too. Going ahead is one step for Undo.
  If another tab has changed the sheet since she was asked, nothing is removed, and the page says
  so. Links and other parts go without a question. Delete removes what's selected, even if another
  part has the focus.
- **Each tab keeps its chosen detector through a reload,** unless the browser refuses it storage. If
  that detector has gone, the lowest-numbered takes its place. The choice is no part of the sheet,
  and no step for Undo.
- **A new result replaces the old one** for that detector and equipment. Only bells, doors and fans
  are marked, and not zones or relays.
- **Highlighted equipment shows its result for the chosen detector.** Other equipment is stamped over
  all its detectors. A stale failure counts there until it's marked again or rubbed out, even if the
  two are no longer wired together, but it hatches nothing. Any failure outweighs any success, and
  within each the order is current, RETEST, STALE. Highlighted equipment also says when it has a
  current failure for another detector.
- **Each detector's button** shows a cross if it has a current failure, or else a dashed circle if it
  has wired checks that are untested, stale or to retest, or else a tick. One that's wired to no
  equipment shows none.
- **At 1440×900, the verdict, the first lead and Try next stay in view,** however many detectors
  there are. The detectors and the checklist scroll above them. In a window under 768 pixels high,
  the side panel scrolls as a whole, and only Try next stays.
- **On paper nothing is highlighted,** and all equipment is stamped over all its detectors. The whole
  drawing is printed, even if it's zoomed on screen. It's shrunk to one page, so a tall drawing
  prints small.
- **A part that's added while the drawing is zoomed can be out of sight.**
- **The next test,** once there are no retests, supposes that one hatched link is broken, and picks
  the detector whose missing results would leave the fewest candidates, on average. It counts all
  hatched links alike, since there may be several faults. It passes over a check whose success would
  contradict a failure. If no test can tell the suspects apart, it picks the one that could prove
  the most new links, from all that are untested or stale. That includes checks that are bound to
  fail, since the inspection isn't over until they've been seen.
- **If no one link explains every failure,** the page names any part whose death would. A failure
  on a route that's been seen to work is reported as a contradiction.
- **A failure is compared with one success at a time,** along with the proved links, so a
  contradiction that takes the branches of two successes together isn't noticed.
- **The question before discarding** names the building and counts its results, stale ones included.
  Saving to a file leaves it open. Cancel has the focus, and Escape cancels too. Going ahead is one
  step for Undo. If another tab has changed the sheet in any way since she was asked, going ahead is
  refused, and the page says so. A bad file is refused with no question.
- **Two tabs share one sheet.** Each change starts from the newest copy in the browser. If that has a
  drawing that this tab hadn't yet shown, the change is refused, and the page says so. Of two changes
  within a few milliseconds, one may be lost, since the browser has no lock. A tab that couldn't save
  keeps its own sheet, and may later write it over the other's work.
- **The open sheet outlasts the browser's copy.** A copy that has gone is written again, and one that
  can't be read is replaced at the next change. While a sheet isn't saved, leaving asks first.
- **On paper, all the tables fit upright A4,** in type of 8 points or more. Table 1 is split into blocks
  of six pieces of equipment, each with its headings and the detectors' names.
- **Names wrap in the tables.** In the title block, a long building name shrinks, then takes a second
  line, and only then ends in "…".
- **A sheet has five columns and up to 30 rows,** which is room for 30 detectors and 30 pieces of
  equipment. Part numbers stop below a billion.

## Stet's parts

The page uses the starter's look, zoomable, data_table, undo, uploads, icons, dialog, menus, tabs,
toasts, tooltips and shortcuts. It leaves out panes, since the side panel goes under the drawing on
a phone and a long sheet scrolls with the page. It also leaves out combobox, since a link is made by
one pick from a menu, and may be refused, and what's repaired is chosen on the drawing.
