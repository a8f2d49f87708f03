# Reviews

Each review describes the page as it was then. What they found has since been fixed, or is among README.md's limits, except that Tab can go to buttons that are hidden behind the win's message.

## 2027-01-09, at e39fba3

One bug was found. Lamps are written as in TICKET.md, and spots are in meters east and south.

### Bug: beside a wall or a shadow's edge, a press takes the wrong lamp

TICKET.md says that in the close view "a tap or a drag acts on the very spot that's shown under it". README.md says that dragging a beam swings it, and that a tap in the dark swings the chosen lamp. Each of these breaks that, both with a mouse at 1280 by 800 and with a finger at 390 by 844. Press Z first, and leave the first lamp chosen.

| Lamps | Input | Right answer | What it did |
|-|-|-|-|
| Case 1: Corn Exchange, with 60° A 139, 50° D 30 and 50° G 287 | Drag from (84.6, 108.6) to (81, 106). The first spot is drawn in D's rose light, and no other lamp lights it. | D's lamp is chosen and turns about 2°, as it does from (84.3, 108.3). | **A's** lamp swung from 139° to 157°, and D's stayed. |
| Case 3: The Cloisters, with 70° B 209, 60° G 350, 50° A 103 and 50° I 282 | Tap (198, 70.4), which is drawn black, inside the ring. | B's lamp turns to 207° and wins, as it does for (198, 70.7). | Nothing turned, and **A's** lamp became the chosen one. |
| Case 5: The Flatiron, with 70° J 61, 60° D 158, 40° C 266 and 30° F 63 | Tap (42.6, 66.3), which is drawn in D's light. | D's lamp is chosen and nothing turns, as for (42.3, 66.3). | **J's** lamp swung from 61° to 37°, and left two patches. |

The spots that go wrong lie within about 0.7 meters of a wall or a shadow's edge. In the close view, that's 8 pixels on the desktop and 4 on the phone. Undo takes a wrong swing back.

### For the owner to decide

1. **Should a pole's reach shrink in the close view?** README.md says that it's magnified, which makes it 55 pixels on a phone, so some last slivers still can't be tapped. In The Cloisters, with 70° B 202, 60° G 350, 50° A 103 and 50° I 276, choose the last lamp, look closer, and touch the dark stone at (139, 153). That's 25 pixels clear of the empty pole F's rim. The lamp doesn't swing, but leaves I for F, and the meter falls from 99% to 81%.
2. **Should a second finger be able to use Look closer during a drag?** The ticket says that using it gives up the drag, and on a phone there's no other way to. In case 1's close view, drag from (120, 70) to (135, 70), and tap the button with another finger. Chromium sends no click, so the view stays, and letting go keeps the turn to 129°.
3. **Is it all right that a star depends on the save?** With storage full, a hint and a reload still led to a win with a star, though the page did say that it couldn't save. A save whose `hinted` is missing or `null` gives every win a star. One bad or repeated entry in that list takes every star away.
4. **Should hints give a lamp's number?** In Old Town, a hint says "the gold 70° lamp". There are four 70° lamps, and a screen reader hears them only as "Lamp 1, 70°" and so on.

Two limits that the owner has already chosen to keep were seen again. A save that's cut short starts the city afresh. Of two moves in different tabs and districts, one was lost in most tries up to 5 ms apart, in one of six at 20 ms, and in none of six at 50 ms.

### What was tried, with nothing else found

All of it was on the built site in Chromium, with an emulated touch screen and no real phone.

- Most of the ticket's cases, Z in capitals and on a Cyrillic keyboard, and 19 window sizes. The picture never moved during a drag.
- About 170 random games in the twelve districts, by mouse, finger and keys. After each move, the meter, the win and the save were held to a separate model of the light, and so was the close view's place. Each game was finished by doing what the hints said, and its star was checked.
- The verdict, against a search of every aim, on 28 choices of poles in three districts.
- A hint that's slow to come while the view changes or another tab wins, another tab's move during a drag, turning the phone in the close view, and Back.
- Ten damaged or odd saves, and surveying all 24 suburbs.

A tap about 0.1 seconds after a fast swipe sometimes got no click from Chromium, and so did nothing. That isn't counted as the page's bug. The search for the most dark that a win can leave wasn't repeated.

## 2027-01-09, a second look, at ece8f98

Three small bugs were found, and none loses a win or a star. The bug above is still unfixed.

### Bug 1: on a stalled connection, Hint gives nothing

- **Input:** open Lamplighter's Row, with 50° A 243 and 40° D 90. Then have the server leave requests unanswered, as a phone's signal does in a tunnel, and press Hint for the first time.
- **Right answer:** "These poles can win", within two seconds. README.md says that a hint should come in that time, and that the page works it out itself if the worker can't be loaded. When the connection is refused outright, it does come, in 0.1 seconds.
- **What it did:** the button stayed busy for all of the 30 seconds that I waited, with no hint and no message. Turning a lamp and pressing again didn't help. The hint came only once the connection was cut. On a line with two seconds of delay, it took 2.3 seconds.

### Bug 2: in a narrow window with a scrollbar, a ring at the edge is cut open

- **Input:** case 3's lamps, in the whole view: The Cloisters, with 70° B 209, 60° G 350, 50° A 103 and 50° I 282. Use a desktop window of 500 by 800, whose scrollbar takes up room.
- **Right answer:** a closed ring, flattened along the edge. README.md says that "it's always a closed line there", and the ticket on hints (057fb71) asked for that.
- **What it did:** the flat side is missing, so the ring is a C that runs into the scrollbar. The picture is cut off by 3.5 pixels on each side. It's the same at 390 by 700, and at 640 by 950 only a hairline of that side is left. In the close view, the ring is whole.

### Bug 3: the picture stays coarse after a move to a sharper screen

- **Input:** in case 1's close view at 1280 by 800, change the device pixel ratio from 1 to 2 and keep the window's size, as dragging it to a laptop's screen does. I did it by Chromium's emulation, and not with two screens.
- **Right answer:** the picture is drawn 1552 pixels wide, as it is after a reload. TICKET.md says that it "stays sharp".
- **What it did:** it stayed 776 pixels wide, stretched to twice that. Moving a lamp, and leaving the close view and coming back, didn't mend it.

### For the owner to decide

1. **Is this much forgiven dark still all right?** README.md's limit says that the most found was about 40 square meters, but a win can leave three times that. The Flatiron, with 70° J 19, 60° A 219, 40° F 49 and 30° D 172, says 100% and gives a star. It leaves about 120 square meters and 30 stones dark, mostly in one plain line, over 140 meters long, from pole A toward F. The Gasworks, with 70° H 93, 70° J 346, 70° A 152, 60° B 157, 50° L 354 and 30° F 312, leaves about 105. One suburb in 48 left about 195, with a stripe a whole stone wide down a street. README.md's figure needs changing either way.
2. **Should tapping a chalked pole hang the chalked lamp?** In The Flatiron, with 70° J 16, 60° A 240, 40° C 200 and 30° D 171, the second hint is "Hang the violet 40° lamp on pole F". Tapping F moves the chosen 70° lamp there instead. The meter falls from 98% to 88%, and the hints are cleared.
3. **May the win's message land on the turn buttons?** At 390 by 664, in case 4, tap Turn counterclockwise four times, about half a second apart. The third tap wins, and the fourth hits "On to Corn Exchange" and leaves the district. The win is kept. In such a window, Tab also goes to seven buttons that are hidden behind the message.
4. **Should the buttons fit with larger text?** On a touch screen 320 pixels wide, with the browser's font size at 24, Hint and nearly all of ? are off the right edge. At size 20, or at 390 pixels and size 24, Hint is under 20 pixels wide.
5. **Should a pinch move a lamp?** It's the natural way to look closer on a phone. In case 1, pinching out on the ring magnified nothing, swung D's lamp from 30° to 21°, and left two patches.
6. **Should /index.html show the game?** On a plain file server, that address says "There's nothing at this address."

### What was tried, with nothing else found

All of it was on the built site in Chromium, with an emulated touch screen, and no real phone or screen reader.

- A search for the most dark that a win can leave, by a separate model, in the twelve districts and 48 surveyed suburbs. The three wins above were then loaded in the page. The search isn't exhaustive.
- About 300 first hints from random poles in the largest districts and suburbs, many with lamps in the tray. The slowest took 0.4 seconds. A worker that's refused, or served as HTML.
- Storage that's blocked, cleared by another tab, or full and then freed. Coming Back to a cached page after another tab's moves and hint.
- Keys with nothing focused, after the focused button is disabled, and behind the help. A drag that's let go outside the window or cut short by a reload, a broad fingertip, and 130 steps of Undo.
- The full map of 36 districts in four window sizes, twelve odd addresses, and 45 trips between the map and a district, looking for leaks.
