# Alarm Cause and Effect

An editable diagram of what each fire alarm device should set off. It uses an inspector's test
results to narrow down where a fault lies. It runs in the browser, with no server, and is written in
Stet, whose pages are experimental. It has only been tried in Chromium.

    stet run --watch    # serves the page, and prints its address
    stet test
    stet prove

## Using it

It opens on a made-up library. The corridor detector was tripped, the bells rang, and two fire doors
stayed open. Follow **Try next** twice, marking what it names as worked, and the four hatched links
come down to one.

- **Test.** Choose a detector, and all that it should operate is highlighted. Mark each bell, door
  and fan as worked or failed. Select any link to see the result that proves or accuses it.
- **Edit.** Add parts, drag from a ⊕ to link them, and drag them to move them. The side panel and
  the arrow keys do the same without a pointer.
- **Sheet** saves or opens a file, prints, clears the results or starts afresh. Every change is kept
  in the browser. The last 200 can be undone, until a reload or a change in another tab.

## The rules

A *result* is what one piece of equipment did when one detector was tripped. Its *route* is every
link that the signal could cross between the two. These rules are proved, for any wiring and results.

| Rule | Where, in site/src |
|-|-|
| A link is proved just when a success that isn't stale had no way round it. | diagnosis.stet |
| A link is suspect just when it isn't proved, and is on the route of a failure that isn't stale. | diagnosis.stet |
| If what's marked as worked really does work, no broken link is ever called proved. | diagnosis.stet |
| A result is stale just while its route differs from the one that it was seen on, so putting the wiring back restores it. | logbook.stet |
| Equipment reads as untested just when nobody has observed it. Marking one result changes no other, and a new part has none. | logbook.stet, sheet.stet |
| The wiring never has a loop, and a refused link changes nothing. The only other links between parts that are refused are repeats, those into a detector and those out of equipment. | wiring.stet, sheet.stet |
| Linking, unlinking, renaming and moving never alter what was observed. | sheet.stet |
| A detector is checked against just the equipment that its signal can reach. | sheet.stet |

paths.stet defines the words that those claims use, apart from the code that searches the wiring.

**Only tested:** all that the page draws and says, including that the suspects are what's hatched;
the handlers, dragging and Undo; saving and opening; the layout of the wires; the order of the
suspects, the naming of dead parts and contradictions, and the choice of the next test.

## Where the brief was silent

- **Results go stale one at a time.** Rewiring a door doesn't spoil what the bells did in the same
  test. Drawing a removed link again restores a result, as Undo does, but a new part never stands in
  for a removed one. Removing a detector or equipment removes its own results.
- **A new result replaces the old one** for that detector and equipment. Only bells, doors and fans
  are marked, and not zones or relays.
- **Highlighted equipment shows its result for the chosen detector.** Other equipment shows its worst
  current result, or else stale, or else untested.
- **The next test** supposes that one hatched link is broken, and picks the detector whose missing
  results would leave the fewest candidates, on average. It passes over checks that are bound to
  fail. If no test can tell the suspects apart, it picks the one that could prove the most new links.
- **If no one link explains every failure,** the page names any part whose death would. A failure on
  a route that's wholly proved is reported as a contradiction.
- **A sheet has five columns and up to 30 rows,** which is room for 30 detectors and 30 pieces of
  equipment.

## Stet's parts

The page uses the starter's look, zoomable, data_table, undo, uploads, icons, dialog, menus, tabs,
toasts, tooltips and shortcuts. It leaves out panes, since the side panel goes under the drawing on
a phone and a long sheet scrolls with the page. It also leaves out combobox, since a link is made by
one pick from a menu, and may be refused.
