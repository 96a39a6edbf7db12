# Alarm Cause and Effect

This page is for a fire inspector who has seen an alarm test go wrong, and wants to know where to
send the technician. She draws what each detector should set off, and marks what really happened.
The page hatches the links that could be at fault, and suggests which detector to trip next. After a
repair, it says what to retest, and whether that has verified the repair.

It runs in the browser, with no server. It's written in Stet, whose pages are experimental, and has
only been tried in Chromium.

## Try it

Run this from the project's top, and open the address that it prints.

    stet run --watch

The page opens on a made-up library. The corridor detector was tripped, the bells rang, and two fire
doors stayed open. If you've used the page before, choose **Sheet** and **Start from the example**,
and **Go ahead** if it asks.

1. Four links are hatched in red, and the side panel says "4 links are in doubt after 2 failures."
   **Try next** says to trip Stair head, and watch the two fire doors.
2. Press **Trace 5 Stair head**, which highlights all that it should operate. Both doors close this
   time, so under "Mark what happened", press the **✓** beside East fire door and the one beside
   West fire door. Two links are still hatched, and Try next asks for Corridor and the smoke fan.
3. Press **Trace 3 Corridor**, and then the **✓** beside Smoke fan. The panel says "One link is
   left. Check it, and the part at each end." That link is Floor relay → Door relay.
4. The technician mends it. Press the **wrench** beside that link in the panel, type "Loose
   terminal" as the note, and press **Record**. The hatching goes, and both doors read RETEST. At
   the foot of the page, Table 3 lists the repair as AWAITING RETEST.
5. Try next says to retest Corridor, which is still chosen. Press the **✓** beside each of the two
   doors. The link turns green, and Table 3 says **VERIFIED**. It still lists both failures.

To draw your own building, choose **Sheet** and **Start a blank sheet**, which opens the **Edit**
tab. **Help** lists the keys.

## What is proved, and what is only tested

The reasoning is proved, for any wiring, results and repairs. That covers which links are hatched,
which results still count, when a repair is verified, when she must be asked before a loss, and that
a saved sheet reads back. What the page draws and says, how it answers a pointer or a key, and which
test is best to try next are only tested. Each subject below says which of its rules are which, and
names their files in site/src. `stet prove` checks the proofs, and `stet test` runs the tests.

The proofs are about functions on plain values, and calls that return. None says what a view draws,
which values a view or a handler passes in, or that a call ends without a panic. The proof about
saving ends at the text, and takes the browser's storage, files and JSON parser on trust. Which
kinds of part send and receive, and which columns they stand in, is taken from parts.stet as it's
written. paths.stet defines the words that the claims use, apart from the code that searches the
wiring.

To test what the proofs leave out, whole_page.tests opens nine made-up buildings, and compares the
page with a plain model, expected.tests. It reads back the hatching, trace, stamps on screen and on
paper, checklist, leads, cautions, Try next, detectors' buttons, "Same as…" menu, Table 1 and the
statuses in Table 3. Most other page tests use the library, and app.tests follows the steps above.
The other handlers, keys, wording and wire layout are tested in the .tests file beside each.

## Marking results

Under **Test**, she chooses a detector, and all that it should operate is highlighted. She marks
each bell, door and fan as worked or failed. Zones and relays aren't marked. One detector and one
piece of equipment make a *check*, and a new result for a check replaces the old one. A check's
*route* is every link that the signal could cross between the two.

A check reads as UNTESTED until it's marked. Rewiring can then make its result STALE, and a repair
can make it RETEST. Otherwise the result is *current*, and reads as WORKED or FAILED. A wired check
that has no current result is *still to do*.

**Proved** (sheet.stet, logbook.stet, results.stet):
- Marking or rubbing out one result changes no other, and no part, link or repair.
- The list behind the checklist, Table 1 and the advice has one line for each check that's wired or
  has a result. Each line has the right reading and says rightly whether it's wired, and one that
  isn't wired reads as STALE.
- Summed up over all its detectors, equipment reads as UNTESTED just when it has no result. Any
  failure outweighs any success, and within each the order is current, RETEST, STALE. So it never
  reads as WORKED while it has a failure, even for a detector that's no longer wired to it.
- A detector counts as failed just when one of its wired checks reads as FAILED, and as done just
  when they all read as WORKED. One that's wired to no equipment counts as neither.

**Only tested** (checklist.tests, stamp.tests, tracing.tests):
- Highlighted equipment is stamped with its result for the chosen detector, and says when it has a
  current failure for another. Other equipment is summed up.
- A detector's button shows a cross if it has failed, a tick if it's done, and otherwise a dashed
  circle if it has checks still to do. If it has none of those, it shows nothing.
- Each tab keeps its chosen detector through a reload, unless the browser refuses it storage. If
  that detector has gone, the lowest-numbered takes its place. The choice is no part of the sheet,
  and no step for Undo.

## Finding the fault

Only current results are evidence, so one that's STALE or RETEST proves, hatches and contradicts
nothing. The hatched links are the *suspects*.

**Proved** (diagnosis.stet, advice.stet, clashes.stet, gaps.stet):
- A link is proved just when a current success had no way round it. If what's marked as worked
  really does work, no broken link is ever called proved.
- A link is suspect just when it isn't proved, and is on the route of a current failure.
- Each suspect is ranked once, by how many failures had no way round it. If one broken link is
  behind all that was seen, and something failed, that link is a suspect and explains every failure.
- A part could be dead just when every failure needed it and no success did.
- A failure is called a contradiction just when its signal had a way through that's been seen to
  work. That way may use proved links, and the links of one success, so long as there's a way
  whichever branch that success took. If breaks in unproved links account for all that was seen,
  nothing is called a contradiction.

**Only tested** (findings.tests, evidence.tests, which compares generated buildings with the model):
- Selecting a link shows the result that proves or accuses it.
- The page reports each contradiction. If no one link explains every failure, it names any part that
  could be dead.

**A limit:** one failure is compared with one success at a time. So a contradiction isn't noticed if
it takes two successes together, or two failures that each rule out one branch of a check. Try next
may still ask for such a check.

## Try next

**Proved** (advice.stet, clashes.stet):
- For a retest, it picks the detector with the most failures to retest, and then the lowest number.
  It names all of that detector's retests, and nothing else.
- While any check is still to do, there's a next test, and it asks only for such checks.
- To narrow the suspects, it never asks for a check that one failure alone shows is bound to fail,
  since its success would contradict that failure. If breaks in unproved links account for the
  failures, a check that would really work is never judged bound to fail.

**Only tested** (advice.tests, which compares generated buildings with the model):
- Retests come first.
- After those, it supposes that one hatched link is broken, and picks the detector whose missing
  results would leave the fewest candidates, on average. It counts all hatched links alike, since
  there may be several faults.
- If no test can tell the suspects apart, it picks the one that could prove the most new links, from
  all that's still to do. That includes checks that are bound to fail, since the inspection isn't
  over until they've been seen.

## Same as…

This menu, under "Mark what happened", fills in the chosen detector's checklist from another
detector whose test went the same way. The two needn't share a zone.

**Proved** (copying.stet):
- It offers just the other detectors that would fill in a mark, once each, lowest number first.
- It fills in just the checks that are still to do, from just the other detector's current results.
  Copying a STALE or RETEST result would make it count again.
- A pick makes the marks that were offered, and changes nothing else. If the sheet would now give
  different marks, it makes none. It never changes another detector's result, one that isn't wired,
  or one that's current.

**Only tested** (same_as.tests, copying.tests):
- The new marks are the chosen detector's own, as if she had just made them by hand: on its own
  routes, and after every repair so far. Changing or removing the other detector leaves them alone.
- Each item counts its marks, as in "3 Corridor · 4 marks", and with no items the button is
  disabled. The menu works by keyboard, fits a phone and isn't printed.
- A pick asks no question, and the chosen detector stays chosen. A notice counts what was marked as
  worked and as failed, or says that nothing was marked because another tab had changed the sheet.

**A limit:** in a long round, that notice can cover part of Try next for a few seconds.

## Repairs

To record a repair, she selects any link or part and chooses **Record a repair**, or presses R, or
presses the wrench beside a suspect. The repair *touches* each result marked before it whose route,
as it was when marked, includes that link or part, ends included. Successes and stale results count
too, but not one that had already been replaced or rubbed out.

**Proved** (sheet.stet, logbook.stet, verifying.stet):
- Any link or part on the drawing can be repaired. The repair keeps the date and note that it's
  given, the parts' numbers and names at the time, and just the results that it touches. No other
  result or repair changes.
- A result that isn't STALE reads as RETEST just if a repair has touched it. That lasts until it's
  marked again or rubbed out.
- Each repair has the first of these statuses that applies:
  1. It's a FAILED RETEST if a check that it touched now reads as FAILED.
  2. It's AWAITING RETEST if one is still wired, and doesn't read as WORKED.
  3. It's VERIFIED if every failure that it touched now reads as WORKED, and some current success
     had no way round what was repaired. All of those marks were then made since the repair.
  4. Otherwise it's NOT PROVED.
- Withdrawing a repair keeps the other repairs and every result, so later marks stay. A result is
  then touched just if one of the others touched it.

**Only tested** (recording.tests, repairs.tests, verifying.tests, withdrawing.tests):
- "Before" goes by the order of work, and never the clock. diary.tests compares generated runs of
  marks, repairs, withdrawals and rewiring with a model that keeps every step.
- Table 3 lists the repairs, oldest first. Each has the local date on which it was recorded, its
  note, the failures that it touched, its status, any reason for NOT PROVED, and a button to
  withdraw it.
- Beside a RETEST, the checklist names all that has been repaired on its route since.
- If another tab changes the drawing while the form is open, nothing is recorded until she tries
  again.

**A limit:** a mark that "Same as…" has copied since a repair counts as made since, even if it came
from a test before the repair. So VERIFIED doesn't show that anyone tripped the detector again.

## Editing the drawing

Under **Edit**, she adds parts, drags from a ⊕ to link them, and drags them to move them. The side
panel and the arrow keys do the same without a pointer. Delete removes what's selected, even if
another part has the focus.

**Proved** (wiring.stet, sheet.stet, logbook.stet, placing.stet):
- The wiring never has a loop, and a refused link changes nothing. A link between two parts is
  refused just if it would form a loop, is already there, goes into a detector or comes out of
  equipment.
- A result is STALE just while its route differs from the one that it was seen on. So rewiring a
  door doesn't spoil what the bells did in the same test, and putting the wiring back, by Undo or by
  hand, restores the result.
- Adding, linking, unlinking, renaming and moving never alter what was observed, and no edit to the
  parts or links changes a repair.
- Removing a part takes its own links and results, and nothing else. Of the other current results,
  just those that passed through it go stale. Removing a link makes stale just those that crossed
  it.
- No result, route or repair mentions a new part, so it never stands in for one that was removed.
- A new part is offered a free cell just when there's one that it may stand in, and a number for it.

**Limits:** a sheet has five columns and up to 30 rows, which is room for 30 detectors and 30 pieces
of equipment. Part numbers stop below a billion. A part that's added while the drawing is zoomed can
be out of sight.

## Clicks, taps and swipes

drawing.stet has a table of which file takes each press.

**Only tested** (pointing.tests, dragging.tests and swiping.tests, in Chromium with emulated touch):
- A click or tap on or beside a link selects the one whose line is nearest, at any zoom, under Test
  and Edit. Where lines cross or merge, it may be any of the nearest. "Beside" is about as far as
  its highlight reaches, and never under 8 pixels. A part that's drawn over a link comes first.
- Without a pointer, she can Tab to the links and use the arrow keys (wire_view.tests).
- Under Edit, a press on a part that barely moves selects it, and moves and links nothing. That's up
  to 8 pixels on the screen for a mouse, and 15 for a finger or a pen. Any further is a drag, which
  ends where it's let go. Either way, the part is selected only then.
- A swipe that begins off the parts and the ⊕s does the same under Edit as under Test. It scrolls
  the page, or pans the drawing if that's zoomed. So if a zoomed drawing fills the screen, she
  pinches it back out, and then swipes to the side panel or Undo.

## Asking before a loss

**Proved** (discarding.stet, app.stet):
- Clearing the results, starting afresh and opening a file need her consent, unless the sheet is the
  untouched example or has no parts and no repairs, or nothing would change. Without consent, those
  commands lose none of her own parts, results or repairs.
- Removing a part needs her consent just when it has results of its own, even in the untouched
  example. Without it, no result is lost.
- Withdrawing a repair always needs her consent, and takes just that repair.
- Consent holds only for the very sheet that she was asked about.
- Apart from Undo, Redo and the commands above, the page has no other way to remove a part or
  withdraw a repair.

**Only tested** (asking.tests, sheet_menu.tests, removing.tests, withdrawing.tests, wording.tests):
- Each button and key passes on her answer, and each command leaves the sheet that it names. "Clear
  all results" clears the repairs too. A link is removed with no question.
- Cancel has the focus, Escape cancels too, and cancelling changes nothing.
- If another tab has changed the sheet in any way since she was asked, going ahead is refused, and
  the page says so.
- The question about a sheet names the building, and counts its results, stale ones included, and
  its repairs. She can save or print the sheet, and the question stays open.
- The question about a part names it, and counts its results and the failures among them, STALE and
  RETEST included. The question about a repair names it, and counts its failures.

## Saving, Undo and other tabs

Every change is kept in the browser. The **Sheet** menu also saves and opens files, and prints.

**Proved** (saved.stet, sheet.stet):
- Any sheet that's written out reads back with the same parts, links, results and repairs.
- A file that opens, even one written by hand, has no loop, no two parts in a cell, and no link or
  result for a missing part. It keeps every result and repair that's in it, and is refused if it has
  two results for one check, even if they agree.

**Checked each time it's read:** a file, or the browser's copy, is drawn again an edit at a time.
It's refused as a whole if any edit is, or if a repair's record disagrees with the results before
it.

**Only tested** (job.tests, saved.tests, sheet_menu.tests, and a `tested claim` in job.stet):
- A bad file is refused with no question. A sheet from before there were repairs opens with none.
- The last 200 changes can be undone and redone, until a reload or a change in another tab. A pick
  from "Same as…", recording a repair and going ahead with any loss are each one step.
- Two tabs share one sheet, and each change starts from the newest copy in the browser. If that has
  a drawing that this tab hadn't yet shown, the change is refused, and the page says so.
- The open sheet outlasts the browser's copy, and storage that's full. A copy that has gone is
  written again, and one that can't be read is replaced at the next change. While a sheet isn't
  saved, leaving asks first.

**Limits:** of two tabs' changes within a few milliseconds, one may be lost, since the browser has
no lock. A tab that couldn't save keeps its own sheet, and may later write it over the other's work.

## On the screen and on paper

**Only tested** (app.tests, schedules.tests, stamp.tests, paper.tests):
- At 1440×900, the verdict, the first suspect and Try next stay in view, however many detectors
  there are. The detectors and the checklist scroll above them.
- On paper nothing is highlighted, and all equipment is summed up over its detectors. The whole
  drawing is printed, even if it's zoomed on screen.
- All the tables fit upright A4, in type of 8 points or more. Table 1 is split into blocks of six
  pieces of equipment, each with its headings and the detectors' names.
- Names wrap in the tables. In the title block, a long building name shrinks, then takes a second
  line, and only then ends in "…".

**Limits:** in a window under 768 pixels high, the side panel scrolls as a whole, and only Try next
stays in view. The drawing is shrunk to one page, so a tall one prints small.

## Stet's parts

The page uses the starter's look, zoomable, data_table, undo, uploads, icons, dialog, menus, tabs,
toasts, tooltips and shortcuts. It leaves out panes, since the side panel goes under the drawing on
a phone and a long sheet scrolls with the page. It also leaves out combobox, since a link is made by
one pick from a menu, and may be refused, and what's repaired is chosen on the drawing.
