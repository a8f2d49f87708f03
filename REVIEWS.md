# Reviews

## 2027-01-09, at e39fba3

One bug was found. Lamps are written as in TICKET.md, and spots are in meters east and south.

### Bug: beside a wall or a shadow's edge, a press takes the wrong lamp

TICKET.md says that in the close view "a tap or a drag acts on the very spot that's shown under it". README.md says that dragging a beam swings it, and that a tap in the dark swings the chosen lamp. Each of these breaks that, both with a mouse at 1280 by 800 and with a finger at 390 by 844. Press Z first, and leave the first lamp chosen.

| Lamps | Input | Right answer | What it did |
|-|-|-|-|
| Case 1: Corn Exchange, with 60° A 139, 50° D 30 and 50° G 287 | Drag from (84.6, 108.6) to (81, 106). The first spot is drawn in D's rose light, and no other lamp lights it. | D's lamp is chosen and turns about 2°, as it does from (84.3, 108.3). | **A's** lamp swung from 139° to 157°, and D's stayed. |
| Case 3: The Cloisters, with 70° B 209, 60° G 350, 50° A 103 and 50° I 282 | Tap (198, 70.4), which is drawn black, inside the ring. | B's lamp turns to 207° and wins, as it does for (198, 70.7). | Nothing turned, and **A's** lamp became the chosen one. |
| Case 5: The Flatiron, with 70° J 61, 60° D 158, 40° C 266 and 30° F 63 | Tap (42.6, 66.3), which is drawn in D's light. | D's lamp is chosen and nothing turns, as for (42.3, 66.3). | **J's** lamp swung from 61° to 37°, and left two patches. |

The spots that go wrong lie within about 0.7 meters of a wall or a shadow's edge. In the close view, that's 8 pixels on the desktop and 4 on the phone. Undo takes a wrong swing back.

### For the owner to decide

1. **Should a pole's reach shrink in the close view?** README.md says that it's magnified, which makes it 55 pixels on a phone, so some last slivers still can't be tapped. In The Cloisters, with 70° B 202, 60° G 350, 50° A 103 and 50° I 276, choose the last lamp, look closer, and touch the dark stone at (139, 153). That's 25 pixels clear of the empty pole F's rim. The lamp doesn't swing, but leaves I for F, and the meter falls from 99% to 81%.
2. **Should a second finger be able to use Look closer during a drag?** The ticket says that using it gives up the drag, and on a phone there's no other way to. In case 1's close view, drag from (120, 70) to (135, 70), and tap the button with another finger. Chromium sends no click, so the view stays, and letting go keeps the turn to 129°.
3. **Is it all right that a star depends on the save?** With storage full, a hint and a reload still led to a win with a star, though the page did say that it couldn't save. A save whose `hinted` is missing or `null` gives every win a star. One bad or repeated entry in that list takes every star away.
4. **Should hints give a lamp's number?** In Old Town, a hint says "the gold 70° lamp". There are four 70° lamps, and a screen reader hears them only as "Lamp 1, 70°" and so on.

Two limits that the owner has already chosen to keep were seen again. A save that's cut short starts the city afresh. Of two moves in different tabs and districts, one was lost in most tries up to 5 ms apart, in one of six at 20 ms, and in none of six at 50 ms.

### What was tried, with nothing else found

All of it was on the built site in Chromium, with an emulated touch screen and no real phone.

- Most of the ticket's cases, Z in capitals and on a Cyrillic keyboard, and 19 window sizes. The picture never moved during a drag.
- About 170 random games in the twelve districts, by mouse, finger and keys. After each move, the meter, the win and the save were held to a separate model of the light, and so was the close view's place. Each game was finished by doing what the hints said, and its star was checked.
- The verdict, against a search of every aim, on 28 choices of poles in three districts.
- A hint that's slow to come while the view changes or another tab wins, another tab's move during a drag, turning the phone in the close view, and Back.
- Ten damaged or odd saves, and surveying all 24 suburbs.

A tap about 0.1 seconds after a fast swipe sometimes got no click from Chromium, and so did nothing. That isn't counted as the page's bug. The search for the most dark that a win can leave wasn't repeated.
