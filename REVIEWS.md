# Reviews

The four bugs below have been fixed, and so has Undo's taking back a move after a piece was lifted.
The owner settled the other nine questions as the page behaves, and README.md gives each as a limit.

## 2027-01-08, of 7809539

Two small bugs. None was found in the rules, or in Undo within one tab.

I drove the page in Chromium, by mouse, finger and keyboard:
- About 780 random steps of moves, hedges, undos and running the clock, against a list of how the
  pieces stood. The counts of trail, highway and loops matched a separate count from the saves, and
  107 routes were as easy as a separate search found. I didn't recount junctions.
- Held keys, double clicks and double taps, on Undo and on the questions.
- Two windows on one map, background tabs, storage that's really full, and a save cut short.
- Links with odd names, opened twice, cut short, at 12 maps, and while a question is open.
- Extreme counts in the maker. A crowded map, and one with its pieces fenced off, keep time at 12×.
- The toolbar in 105 window sizes from 320 pixels up, and three goals above the map on a phone.

### Bugs

**1. A polished stump is removed without a question, if its rubs came since the last save.**
- Input: with nothing stored, pause, go to "Crossroads" and put the stump at (6, 10). Run at 1× for
  nine seconds, and pause. It's still day 1, and the caption says "Stump · polish 6". Open the page
  in a second window, choose Remove, and click the stump.
- Right: it asks first. README.md says "No stump with polish is taken off a map unless the player
  said yes".
- Seen: the stump goes at once, from both windows. Undo brings it back with polish 0. What's lost
  is at most a day's rubs.

**2. A link that's refused in a background tab gives no sign of it.**
- Input: open a map's link in a background tab, as a middle click does, and go to that tab 15
  seconds later. Have 12 maps already, or storage that's full, or cut five characters off the link.
- Right: the player sees "You have 12 maps. Delete one first.", "This browser won't save the map,
  so nothing was changed." or "That link isn't a map that can be played." The ticket for My maps
  asks for the first and last, and README.md for the second. A damaged save's warning does wait
  until its tab is shown.
- Seen: the message comes and goes while the tab is hidden. The player finds the map that they last
  played, or the open savanna, with no message, and the link is gone from the address bar. Someone
  new would take the open savanna for their friend's map.

### For the owner to decide

I saw each of these. README.md names the first four, or the rule that they follow from.
- **Should the Undo button take back a move just after a piece was lifted?** Lift one with Enter,
  move the mouse from the map to Undo, and click. The piece is let go on the way, so the move before
  is undone, with no redo. The ticket says that Undo only lets go of a lifted piece.
- **Should a move in one window take back the other's day so far?** With 30 paces of trail worn on
  day 1 in one window, putting down a piece in a second left 0 in both. A run of quick moves in a
  paused window all but stops one that's running at 12×.
- **May a move be lost to another window's dawn?** With the other at 12×, 1 drag of 150 was lost.
  The piece went back with no message, and Undo forgot its moves.
- **Should Undo be able to stay stuck?** In "Crossroads", put thorns at (8, 9), remove them, and put
  the waterhole there. Let the rhinos come, and undo the waterhole. With nowhere to go they stay, so
  Undo still says "An animal is standing there." on day 11, and no earlier move can be reached.
- **Should a message cover the toolbar on a phone?** At 390 by 800, a refused move's message lies
  over most of the buttons for three seconds. A tap on Undo only closes the message.
- **Should the maker ask before a reload?** The map that's being made is lost without a question.
- **Should a double click reach the map?** One on Play in My maps also puts down a piece on the map
  that opens, where the button was.

## 2027-01-08, of dc10437

Two small bugs, both in what's shown. None was found in the rules or the saves. The code hasn't
changed since the review above, so its two bugs still stand.

I looked where that review didn't, mostly by driving the built page in Chromium:
- Junctions at 1,386 dawns of 99 random games. The field notes, and the place and digit of all 1,916
  marks, matched a separate count by README.md's definition.
- Saves from the builds before each of the last four tickets that changed play, on all nine maps.
  Each opened with its day, trails, families and any win.
- 300 days played straight, and with a reload every 50. The two saves were the same.
- 1,500 links with changed bytes and a right checksum. The 37 that opened kept the rules of making.
  Also links with a query, bad percent signs or a million characters, and invisible marks in names.
- Storage that's blocked altogether, a damaged record, and 270 changes of map without a reload.
- The maker's form after refusals and edits, drags off the map and back, a second finger, Caps Lock
  and other keyboard layouts.
- Through `stet eval`, that figures keep up with their animals among several wallows, and stay out
  of rocks and thorns.

### Bugs

**1. The hills vanish when the browser resets its graphics, though they still block the way.**
- Input: go to "Ring around the hill", and have Chromium restart its GPU process. I used DevTools'
  `Browser.crashGpuProcess`. A player would meet this after a driver reset, or on a phone that's
  short of memory, though I tried neither.
- Right: once the browser has restored the canvases, the whole map shows again. README.md says
  "Rocks and thorns are painted over the cells that they block".
- Seen: animals, pieces and trails come back, but the hill, the grass and the pieces' pictures on
  the toolbar don't. Two days later the hill to be ringed is still missing, and a click on the empty
  ground there says "That's too near the rocks." A move doesn't mend it. Resizing the map brings
  back the land, and so does going to another map. Nothing is lost.

**2. In a light high-contrast theme, the chosen tool's name can't be read.**
- Input: open the page with `forced-colors: active` and a light scheme, as Windows' contrast themes
  set it. I emulated that in Chromium.
- Right: the chosen tool's name and its count are as readable as the others'.
- Seen: they're white on cream (#ffffff on #ffefc4, a contrast of about 1.1 to 1), as is Remove's
  icon when that's chosen. The stump's bar of polish doesn't show either. In the dark scheme the
  name is black on cream, and readable.

### For the owner to decide

I saw each of these. They follow from rules that README.md gives, but for the damaged record.
- **Should three roads that meet around a small island be a junction?** In "The road map", before
  any time passes, put down in this order a waterhole at (26, 23), a stump at (20, 17), a shade tree
  at (4, 24), a waterhole at (18, 2), a wallow at (31, 6), a shade tree at (7, 9), and thorns at
  (22, 13), (17, 21) and (33, 2). From day 4, three roads meet in a triangle with corners at
  (23, 15), (26, 15) and (24, 18). It gets no mark, and is too small for a loop. At the dawns of
  days 10 to 14 the page says "2 of 3 junctions", so with it the map would be won on day 12. That's
  right by how README.md counts ways, but the Field guide says only that "three or more trails
  meet". I found it in 1 of the 99 games.
- **Should a damaged map or record be warned of, as a damaged game is?** With five characters cut
  from the stored map that was being played, the page opens the open savanna, and My maps says "You
  have no maps yet." With the same done to `rhinos.record`, the best day is gone. Neither warns.
- **Should a link be playable in a browser that blocks storage?** The built-in maps play there, and
  can be won. A friend's link gives only "This browser won't save the map, so nothing was changed.",
  and is taken out of the address bar.
