# Reviews

## 2027-01-08, of 7809539

Two small bugs. None was found in the rules, or in Undo within one tab.

I drove the page in Chromium, by mouse, finger and keyboard:
- About 780 random steps of moves, hedges, undos and running the clock, against a list of how the
  pieces stood. The counts of trail, highway and loops matched a separate count from the saves, and
  107 routes were as easy as a separate search found. I didn't recount junctions.
- Held keys, double clicks and double taps, on Undo and on the questions.
- Two windows on one map, background tabs, storage that's really full, and a save cut short.
- Links with odd names, opened twice, cut short, at 12 maps, and while a question is open.
- Extreme counts in the maker. A crowded map, and one with its pieces fenced off, keep time at 12×.
- The toolbar in 105 window sizes from 320 pixels up, and three goals above the map on a phone.

### Bugs

**1. A polished stump is removed without a question, if its rubs came since the last save.**
- Input: with nothing stored, pause, go to "Crossroads" and put the stump at (6, 10). Run at 1× for
  nine seconds, and pause. It's still day 1, and the caption says "Stump · polish 6". Open the page
  in a second window, choose Remove, and click the stump.
- Right: it asks first. README.md says "No stump with polish is taken off a map unless the player
  said yes".
- Seen: the stump goes at once, from both windows. Undo brings it back with polish 0. What's lost
  is at most a day's rubs.

**2. A link that's refused in a background tab gives no sign of it.**
- Input: open a map's link in a background tab, as a middle click does, and go to that tab 15
  seconds later. Have 12 maps already, or storage that's full, or cut five characters off the link.
- Right: the player sees "You have 12 maps. Delete one first.", "This browser won't save the map,
  so nothing was changed." or "That link isn't a map that can be played." The ticket for My maps
  asks for the first and last, and README.md for the second. A damaged save's warning does wait
  until its tab is shown.
- Seen: the message comes and goes while the tab is hidden. The player finds the map that they last
  played, or the open savanna, with no message, and the link is gone from the address bar. Someone
  new would take the open savanna for their friend's map.

### For the owner to decide

I saw each of these. README.md names the first four, or the rule that they follow from.
- **Should the Undo button take back a move just after a piece was lifted?** Lift one with Enter,
  move the mouse from the map to Undo, and click. The piece is let go on the way, so the move before
  is undone, with no redo. The ticket says that Undo only lets go of a lifted piece.
- **Should a move in one window take back the other's day so far?** With 30 paces of trail worn on
  day 1 in one window, putting down a piece in a second left 0 in both. A run of quick moves in a
  paused window all but stops one that's running at 12×.
- **May a move be lost to another window's dawn?** With the other at 12×, 1 drag of 150 was lost.
  The piece went back with no message, and Undo forgot its moves.
- **Should Undo be able to stay stuck?** In "Crossroads", put thorns at (8, 9), remove them, and put
  the waterhole there. Let the rhinos come, and undo the waterhole. With nowhere to go they stay, so
  Undo still says "An animal is standing there." on day 11, and no earlier move can be reached.
- **Should a message cover the toolbar on a phone?** At 390 by 800, a refused move's message lies
  over most of the buttons for three seconds. A tap on Undo only closes the message.
- **Should the maker ask before a reload?** The map that's being made is lost without a question.
- **Should a double click reach the map?** One on Play in My maps also puts down a piece on the map
  that opens, where the button was.
