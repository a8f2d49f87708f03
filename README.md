# Wedges of Light

The power is coming back to a blacked-out city, but each district gets only a few narrow floodlights. Hang them on its poles, and swivel them until no corner stays dark. Each district that you finish glows on the city's map, with the very beams that won it, and passes the power on to its neighbors.

There are twelve districts, and the page can survey up to 24 suburbs of its own making. It's written in Stet, whose pages are experimental, and has been tried only in Chromium.

## Win a first district

Run `stet run --watch`, and open http://127.0.0.1:8080.

1. Press **Light Lamplighter's Row**.
2. Tap pole D to hang the 50° lamp, and press Shift+Left twice to turn it.
3. Tap pole A to hang the 40° lamp. The meter says "92% lit" and "1 dark patch".
4. Press Shift+Right once. The district is lit, with a star, and the map now offers Market Square and Corn Exchange.

## How to play

- **Tap an empty pole** to hang the next lamp, or drag a lamp there from the tray.
- **Drag a beam** to swing it. A tap in the dark swings the chosen lamp just far enough to face that spot.
- **Drag a lamp** to another pole to move it, or off the district to take it down.
- **Press Look closer or Hint** if you're stuck.
- **With a keyboard,** Tab and Enter choose lamps and poles, and the left and right arrows turn. The **?** button lists the rest.

## The rules, and what's proved

A rule that's called proved holds for every input. **Every other rule is only tested.** No proof reaches the screen or the browser's storage. So it's always only tested that the page draws and says what was worked out, that presses and keys do what they should, and that saves survive.

### Light and poles

It's proved that light never passes through a building. A spot is lit exactly when it's in a lamp's wedge, and the line from that lamp touches no building. Each wedge has its lamp's pole, aim and angle. Two lamps are never on one pole, and two poles never stand on one spot.

It's only tested which spots a wedge holds, and that a drawn beam, which is worked out separately, covers the same stones.

### Dark patches

The brief leaves open what counts as dark. Here a district is 200 meters square, and is paved with 2-meter stones. One dark stone by itself is forgiven. Two or more that touch, even at a corner, are a patch, and any patch prevents a win.

It's proved that:
- Stones pave the whole district, and one is dark exactly when its middle is neither lit nor built on. So a hairline of shadow between the middles doesn't count.
- The patches hold exactly the stones that prevent a win, and finding them always finishes. Each is in one piece, and touches no other.
- Each patch has its own ring. That encloses at least one of its stones, and all of them if their middles fit in a 34-meter square.
- The meter says 100% only when there's no patch.

What counts as inside a ring is only tested, and so are the meter's other figures. So is the rest of the drawing: every stone of a patch is dotted, a sprawling patch is ringed at its heart, and a ring that would run off the whole picture is flattened along its edge, so that it stays closed.

### The districts on offer

The twelve districts are checked as the page is built, and a suburb when it's made and whenever it's loaded. It's proved that:
- Every checked district can hang its own lamps so as to light every street stone, and so win. None is won with no lamp hung.
- No pole is on or in a building, and no building covers ground outside the box round its corners.
- The check leaves out no building, pole or lamp. It refuses only a plan that breaks one of these rules, or puts two poles on one spot.

Every survey also checks that the new suburb's lighting reaches every whole meter of street. A test asks that of the twelve districts, whose lightings miss one point in Crooked Lane and one in Six Ways. It's only tested that the screens offer only checked districts, that a well-formed building is accepted, and that a survey finds a suburb. Leaving the map stops a survey.

### Presses

Poles and the chosen lamp's knob come first. Any other press, in either view, picks a lamp whose light reaches that very spot. It picks the chosen lamp if that's one of several, or if none reaches, as on a roof or past the district's edge. That choice is proved. It's only tested that the press then takes that lamp, and which lamps reach a spot, which is held to the drawn beams to within a centimeter.

On a short screen, the win's message comes up over the turn buttons. Its links then ignore taps and clicks for a second, though not the keyboard.

### Wins and saving

It's proved that recording a win lists its district as lit, that no other move does, and that no move undoes it. The map counts a district as lit exactly when it's on that list and its saved lamps do win. Each way of moving a lamp calls the step that records any change. It's only tested that this step comes after the move and records the lamps that are shown, and which districts the power has reached.

Lamps, wins and suburbs are saved in the browser, and checked as they're loaded. So a change to a district, or to what counts as dark, takes off the map any win that no longer holds. Two tabs on one district show the same lamps, and a move in one clears the other's Undo.

If a saved entry is damaged, only that one is lost, along with any power that it passed on. A damaged suburb takes its win with it. The next save keeps any text that couldn't all be read aside, under another key.

### The close view

Look closer, or Z, switches to the close view and back, and holding Z counts as one press. It's disabled while the lamps win. It's proved that:
- The view goes close exactly when it was whole and there's a patch.
- It shows a third of the whole picture's width, and lies inside that picture. It's centered on the ring of a patch with the fewest stones, unless an edge stops it, and has room for that whole ring.
- Switching leaves the lamps, the chosen lamp and Undo as they were, and records neither a move nor a hint. It gives up any drag, as if that hadn't begun.
- Turning a spot into a place in the picture, and back, gives the same spot.
- A pole that's out of view can't be pressed or dropped on. A lamp that's carried out of view and let go, even over the tray, returns to where it was.
- Each patch whose ring's middle is out of view belongs to an edge mark, and the edge marks' counts add up to just those patches. The whole view has none.

The rest is only tested:
- The view fills the same space and is sharp, and its picture, letters and pointer line up. It stays put whatever the lamps do, so other rings may be cut off. It isn't saved, shared between tabs or undone.
- Hint and a win, even in another tab, end the close view just as the button does. Nothing else moves the view. The button and Z do nothing but switch it, and the meter depends only on the lamps.
- A press does what it would at that spot in the whole view, so a pole's reach is magnified too. A lamp that's let go in view, but past the district's edge, is still taken down. A beam that's swung out of view keeps its new aim.
- A pole is out of view if its middle is, even if its rim shows. It then has no letter, and Tab skips it.
- An edge mark stands just inside the picture, clear of the poles and other edge marks, and points toward its patch. It has the rings' color, follows the lamps as a ring does, and makes no difference to a press. Patches in nearly one direction share one, which shows their count and points to the farthest.

### Hints

Hints lead to a *goal*, which is a winning lighting. It's chosen from the lamps as they stand, by the first of these that works:

1. Turn one lamp.
2. Turn several.
3. Hang one lamp on an empty pole, or have two hung lamps trade poles, and then turn.
4. Take the district's checked lighting, with lamps of equal angle standing in for each other so that the fewest move.

It's proved that:
- The goal always wins, and the search keeps to 1 or 2, in that order, whenever it can.
- The first hint is just a *verdict* exactly when every lamp is hung. For as long as that stands, it says "can win" exactly when some whole-degree aims win from those poles, even by leaving a forgiven stone dark.
- A lamp has at most two *steps*, which are its pole and its aim. A hint moves no lamp, and never gives a step that's done or already chalked.
- Doing what the hints say wins. Neither a hint nor doing its step undoes another step or clears the hints, and the steps never run out before a win.
- Turning lamps keeps the goal and the verdict. A step stays chalked until it's done, or the hints start afresh.

The rest is only tested:
- The search ends, is about the lamps on the board, and finds the nearest goal.
- Any hint but a verdict gives one step, in words and in *chalk*. All poles come before any aim, and a trade is one step. The words are those of the latest step that's still to do.
- A lamp stays in the tray if the goal can do without it, and is turned only if the goal would fail otherwise. That's asked again at each hint, so a harmless nudge isn't sent back.
- A step is done when its lamp is let go on that pole, or at exactly that aim. A win hides any chalk that's left, and chalk doesn't survive a reload.
- Hanging a lamp off the goal's pole for it, or taking one down, starts the hints afresh, even by Undo or in another tab. A lamp that's displaced by one going to its goal's pole doesn't count. The verdict goes as soon as any lamp changes poles.
- A hint is dropped, and costs nothing, if the lamps move while it's being worked out.
- Enter on a taken pole only chooses the lamp that's there, unless the lamp that's picked in the tray is chalked for that pole.

A hint never waits on the connection for more than two seconds, and should come within that time. Both are only measured. The first hint's search runs in a worker, or on the page if that hasn't loaded in half a second. The slowest lamps that were found, in the three largest districts and some 330 six-lamp suburbs, take about half a second on a desktop, or a second on a stalled connection. No phone has been timed.

### Stars

A district or suburb earns a star if it's first won with no hint shown in it, not even a verdict. It's proved that:
- The step that shows a hint always records one, which lists its district as hinted. A hint after the win costs nothing.
- Nothing else in play changes which districts are hinted, except that a new suburb starts unhinted.
- The map gives a star to exactly the districts that are lit and not hinted.

It's only tested that every hint goes through that step and is saved at once for the right district, so that no reload, Undo or second tab wipes it out. Wins from before there were stars have theirs. If the saved list of hints is damaged, every district and suburb on the map counts as hinted, and the wins are kept.

## Limits

- **Some dark is forgiven.** A win can leave thin shadows with no ring on them. The most that a search found in the twelve districts was about 120 square meters, as 30 stones in The Flatiron. One suburb left about 195.
- **A patch has one ring,** however far its arms reach.
- **Saved text that isn't JSON starts the page afresh,** without a word. The text is kept, but nothing on the page can bring it back.
- **The last save wins.** If two tabs save within a few milliseconds, one change can be lost, since the browser has no lock on that storage. A tab that hasn't yet heard of another's move in the same district also saves over it.
- **A hint is remembered only as well as the browser saves it.** With its storage full, a reload forgets the hint. So does a save by a tab that's still running the page from before there were stars.
- **In the close view,** a sliver within a pole's reach can't be tapped, and chalk can be out of sight.
- **A second finger does nothing during a drag,** so a pinch on the picture can swing a lamp.
- **A tap on a chalked pole hangs the usual lamp,** which may not be the chalked one.
- **Hints name a lamp by color and angle,** which a screen reader can't always match to the tray.
- **On a short screen, Tab can go to buttons that are hidden behind the win's message.**
- **Very large text can push Hint off a narrow screen.**
- **After a move to a sharper screen,** the picture is coarse until a reload.
- **An address ending in "index.html" shows no game.**

## Working on it

    stet prove            # proves the claims
    stet test --scripts   # runs the tests, and the scripts in test/
    stet release          # writes the site to site/dist

| In site/src | What it holds |
|-|-|
| rules/ | buildings, wedges, lamps on poles, darkness, and the check that makes a district |
| city/ | the twelve districts and their planner, suburbs, the map's grid, and progress |
| hints/ | the verdict, the goal and the steps |
| play/ | what presses and commands do, the close view, edge marks and chalk, with no page in it |
| workshop/ | the jobs of a district's screen: saving, hinting, keys, sounds and the power's fade |
| shapes/, paint/ | the outlines of beams, roofs and the map, and drawing them on a canvas |
| views/ | the two screens and their parts |
| testing/ | the cases and helpers that tests share |

The proofs about recording a move or a hint, and about switching the view, rest on Stet's experimental model of a page, and cover today's ways of moving a lamp. In case another is added, the page tests check after every event that no move or hint is unrecorded, that the lamps and hints are those of the district that's shown, and that the view is whole while the lamps win.

Tests read the pictures back at points that the rules pick, and not at every stone. In each of the twelve districts, that's every beam, building, ring and patch of one arrangement, and a shadow of each building that casts a wide one. A suburb's beams are tested only as outlines. Page tests also use the mouse, fingers, keys, interrupted drags, two tabs, and windows down to 320 by 220 pixels.

The scripts try on the built site what a page test can't. They time hints, and ask for them on slow, stalled and refused connections, checking that nothing changes when those come back. They look at the picture's full width beside a scrollbar, press each mouse button, and count the notes that moves play. Nothing tests how those sound.

Of Stet's own parts, the page uses the look, icons, dialog, tooltips, shortcuts and extra/undo. It leaves out extra/zoomable and extra/gestures, since they pan and zoom by drags and arrow keys, which here move a lamp or a beam, and the close view has to stay put and be drawn afresh. It leaves out toasts, since a win's message has to stay, and mustn't cover the district.
