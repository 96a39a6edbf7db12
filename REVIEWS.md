# Reviews

## 2027-01-08, at 6136efe

I found one bug. Everything here was seen in the built page, in Chromium.

**Tried, with nothing wrong:**
- 1,500 random marks, "Same as…" picks, repairs, withdrawals, rewirings, undos and reloads, starting
  from the example. After each, the hatching, stamps, leads' counts and Tables 1 and 3 matched a
  separate model.
- Two tabs, killing the browser, full storage, double clicks, shortcuts behind each kind of dialog
  but the withdrawal's, touch at 390×844, odd names, and dates at UTC+14 and UTC−11.
- Files that were empty, cut short, doubled or had a loop, all of which were refused.
- Printing up to 121 parts and 900 results to an A4 PDF. The tables ran to their last rows.
- 150 parts and 870 results. A mark took 2 s with 720 links, and 13 s with all 90 relays in one chain
  drawn backward, which no real building has.

### Bug: clicking a link selects its neighbor, once 13 or more detectors feed a zone

**Input.** On a new sheet, add 16 detectors, a zone (17) and 10 doors. Link each detector to the zone,
and the zone to each door. Mark all ten doors as worked for detector 1, and the first as failed for
detector 2, so that only 2→17 is hatched. At 1440×900, click the very middle of that hatched band,
on its upright stretch.

**Right answer.** 2→17 is selected, and the note calls it Suspect and names the failure. README.md
says "Select any link to see the result that proves or accuses it."

**What it did.** It selected 3→17, and said "3 → 17 Not proved. No current result has come this way."
The blue highlight covers the hatched stretch too, so the pick looks right. R and Enter then recorded
a repair of 3→17, which touched no failure. Under Edit, the same click and Delete removed 3→17.

With 16 detectors, 82% to 94% of the length of each one's link but the last selects another link.
With 13, every second link does this, and with 14 all but the last. Zooming in fivefold doesn't help.
The short stub beside the detector does select the right link.

### For the owner to decide

1. **"Same as…" can verify a repair with marks from before it.** In the example, mark both doors as
   worked for Stair head, and record a repair of Floor relay → Door relay. Then mark Corridor as the
   same as Stair head. The repair is VERIFIED, though the marks were copied from a test that came
   before it and didn't cross that link. Nothing warns her.
2. **Removing a detector asks nothing, and takes its failures.** Mark East fire door as worked for
   Stair head. Under Edit, select Corridor, press Backspace and reload. The east door has gone from
   FAILED to WORKED, the west door is UNTESTED, and there's no Undo.
3. **Two failures that together rule out a check aren't noticed.** The limit that was accepted is
   about two successes, and this is its mirror image. Take detectors A, B and C, and these links:
   A → Zone; Zone → Duty, Standby and Bell 3; B → Duty and Standby; Duty → Bell 1 and Starter;
   Standby → Bell 2 and Starter; C → Starter; Starter → Fan. For A, Bell 3 worked and Bells 1 and 2
   failed. For B, Bells 1 and 2 worked. For C, Fan failed. So both of A's ways to the fan are broken.
   Yet Try next says to trip A and watch the fan, as that "best tells the hatched links apart". If
   it's marked as worked, no contradiction is reported, and Starter → Fan is no longer hatched.
4. **A detector's button says Done while it has failures that are no longer wired.** Mark Smoke fan as
   worked for Corridor, and unlink Floor relay from Door relay. Corridor gets a tick, though both
   doors failed for it and still read STALE.
5. **A tall drawing is hard to read on paper.** It's shrunk to one page, so the parts' names are about
   6 points high with 16 rows, and about 3 with 30.
6. **A reload forgets the chosen detector.** On the sheet in the bug above, choose detector 9 and
   reload. The checklist is now detector 3's, so her next marks could go to the wrong one.
7. **In a long round, the notice from "Same as…" covers part of Try next** for about 5 seconds, on
   that same sheet at 1440×900.

## 2027-01-08, second review, at aff8cac

I looked mostly at editing, and found two more bugs. The code hasn't changed since the review above.
Everything here was seen in the built page, in Chromium. Touch was Chromium's emulation, and not a
real device.

**Tried, with nothing wrong:**
- 144 random buildings with branches, backward links and one to three broken links, following Try
  next to the end, for 554 steps. The hatching, "no one break", the dead parts and "No test that's
  left" agreed with a brute-force search, and no true failure was called a contradiction. No wire
  lay on another or crossed a part.
- Tapping every part and tick box on a phone, the arrow keys, scrolling during a drag, Undo while
  typing a name, half an emoji in a name, and shortcuts behind the question before withdrawing.
- Saving to a file, starting afresh, and getting the work back by Undo and from the file. Also the
  Back button after another tab's change, blocked storage, and an old or unreadable browser's copy.
- Files with a byte order mark or extreme dates, and five other browser languages.
- Scrolling through Tables 1 and 2 with 30 detectors and long names. Printing in dark mode, and
  printing 30 detectors with Table 1 in one block.

### Bug 1: under Edit, a touch screen gets stuck on the drawing, with every control out of reach

**Input.** Open the example on a phone that's held sideways, at 844×390. Tap Edit, and then Relay
under "Add a part". Swipe up to get back to the side panel and name it.

**Right answer.** She can get back to the side panel, and to Undo. SPEC.md has her add and link
parts, and README.md has the side panel go under the drawing on a phone, where "a long sheet scrolls
with the page".

**What it did.** The page scrolled to the new relay, so the drawing filled the screen, and then it
wouldn't scroll at all. I tried 28 swipes, up and down and from edge to edge, and pinching and two
fingers. The name field, the Test tab, Undo and the Sheet menu were all off screen. A swipe that
began on a part moved that part. She gets out by turning the phone, or by a reload, which loses Undo.

The same steps get stuck on an upright tablet (820×1180) with 16 detectors, the size of the ticket's
office, and swipes don't move an upright phone (390×844) with 30. Under Test, the same sheets scroll.

### Bug 2: with a link selected, tapping a part swaps it with another

**Input.** Open the example at 390×844, and tap Edit. Tap the link from Door relay to East fire door
(11→18). Then tap the middle of East fire door, with a finger that slips one pixel sideways.

**Right answer.** East fire door is selected, and nothing moves. That's what the same tap does when
no link is selected.

**What it did.** East fire door jumped two rows down, and Stair fan took its place. The swap was
saved with no notice, and nothing was left selected. The links and results were kept, and Undo puts
the parts back. If the finger doesn't slip at all, nothing moves, but the door still isn't selected.

With a mouse at 1024×768, the same click and one-pixel slip swaps East fire door with West fire
door, which looks just like it. It didn't happen at 768×1024, 1100×800 or 1440×900.

### For the owner to decide

1. **Delete removes the selected part, but the arrow keys move the focused one.** Under Edit, click
   Corridor, and press Tab so that Reading room has the focus. Down would now move Reading room. But
   Delete removes Corridor and its four results, and asks nothing. Undo brings them back.
2. **A tab that couldn't save later erases another tab's failure, and nothing says so.** README.md
   names this gap. With storage full, mark a result in one tab. Free the storage, and in a second
   tab mark Stair fan as failed for Stair head. Mark another result in the first tab. In the second,
   Stair fan goes back to UNTESTED, with no notice, and Undo is disabled.
3. **A part that's added while the drawing is zoomed can be out of sight.** At 1440×900, zoom in
   twice and add a door. It's selected, but the drawing doesn't pan to it.
