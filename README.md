# Wedges of Light

The power is coming back to a blacked-out city, but each district gets only a few narrow floodlights. Hang them on its poles, and swivel them until no corner stays dark. Each district that you finish glows on the city's map, with the very beams that won it, and passes the power on to its neighbors.

There are twelve districts, and the page can survey up to 24 suburbs of its own making. It's written in Stet, whose pages are experimental, and it has been tried only in Chromium.

    stet run --watch    # serves it at http://127.0.0.1:8080
    stet release        # writes the site to site/dist

## How to play

- **Tap an empty pole** to hang the next lamp, or drag a lamp there from the tray.
- **Drag a beam** to swing it. A tap in the dark swings the chosen lamp just far enough to face that spot.
- **Drag a lamp** to another pole to move it, or off the district to take it down.
- **Look closer**, or Z, magnifies the smallest dark patch three times.
- **Hint** says whether your poles can win, and then chalks up one step at a time. A first win with no hint earns a star.
- With a keyboard, Tab and Enter choose lamps and poles, and the left and right arrows turn. The **?** button lists the rest.

In either view, a press takes a lamp whose light reaches that very spot. It takes the chosen lamp if that's one of several, or if none does, as on a roof or past the district's edge. Poles and the knob come first.

On a short screen, the win's message comes up over the turn buttons. Its links then ignore taps and clicks for its first second, though not the keyboard.

Your lamps, wins and suburbs are saved in the browser. Two tabs on one district show the same lamps, and a move in one clears the other's Undo. Leaving the map stops a survey that's under way.

If a saved entry is damaged, only that one is lost, along with any power that it passed on. A damaged suburb takes its win with it, and a damaged list of hints takes the stars. If the text isn't JSON at all, the page starts afresh. The next save keeps any text that couldn't all be read aside, under another key.

## What counts as dark

The brief leaves this open. A district is 200 meters square and is paved with 2-meter stones, and a stone is lit if light reaches its middle. One dark stone by itself is forgiven. Two or more that touch, even at a corner, are a patch, and any patch prevents a win. So a hairline of shadow that runs between the stones' middles doesn't count.

Every stone of a patch is dotted. A sliver is circled whole, and a sprawling patch gets a ring at its heart. A ring that would run off the whole picture is flattened along its edge, so it's always a closed line there.

## The close view

Look closer, or Z, shows a third of the picture's width in the same space. It's centered on the ring of the patch with the fewest stones, and shifted just enough to stay inside the whole picture. Then it stays put, whatever the lamps do. That ring is whole when the view opens. Other rings may be cut off or out of view.

Every patch is still pointed out. If its ring's middle is out of view, it gets a mark just inside the picture's edge, in the rings' color, with its point toward the patch. Patches that lie in nearly one direction share a mark, which has their count and points to the farthest. A mark steps aside for a pole, follows the lamps as a ring does, and makes no difference to a press. The whole view has no marks.

The same button or key brings back the whole district, and so do a press of Hint and a win, even one in another tab. It's disabled while the lamps win. Any change of view gives up a drag that's under way. The close view isn't saved, shared between tabs or undone, and holding Z down counts as one press.

A press does what it would at that spot in the whole view, so a pole's reach is magnified along with the pole. There are two exceptions:

- A pole is out of view if its middle is. It then has no letter, and can't be pressed, dropped on or reached by Tab, even if its rim shows.
- A lamp that's carried out of the close view and let go returns to where it was, even over the tray. One that's let go in view, but past the district's edge, is still taken down. A beam that's swung out of the view keeps its new aim.

## Hints

**The verdict.** When every lamp is hung, the first hint says only whether turning can win from these poles. That's exact, over all whole-degree aims, and counts a win that leaves a forgiven stone dark. With a lamp in the tray, hints begin with a step.

**The goal** is a winning lighting that's chosen from the lamps as they stand, by the first of these that works:

1. Turning one lamp.
2. Turning several.
3. Hanging one lamp on an empty pole, or having two hung lamps trade poles, and then turning.
4. The district's checked lighting, with lamps of equal angle standing in for each other so that the fewest move.

A lamp stays in the tray if the goal can do without it. A lamp is turned only if the goal would fail with it left as it is, and that's asked again at each hint, so a harmless nudge isn't sent back.

**The steps.** Each further hint gives one step, in words and in chalk, and all poles come before any aim. A trade is one step. The words are those of the latest step that's still to do. A step is done when its lamp is let go on that pole, or at exactly that aim, and then its chalk goes. A win hides any chalk that's left.

Turning lamps keeps the goal. Hanging a lamp off the goal's pole for it, or taking one down, clears the chalk and the verdict, even by Undo or in another tab. A lamp that's displaced by one going to its goal's pole doesn't count. The verdict goes as soon as any lamp changes poles, since it was about the old ones. A hint is dropped, and costs nothing, if the lamps move while it's being worked out. Chalk doesn't survive a reload.

With a keyboard, Enter on a taken pole only chooses the lamp that's there, unless the lamp that's picked in the tray is chalked for that pole.

## Stars

A district or suburb that's first won with no hint shown in it, not even a verdict, earns a star. Hints are saved as they're shown, so no reload, Undo or second tab wipes one out. Hints after the win cost nothing, and wins from before there were stars have theirs. If the saved list of hints is damaged, nobody can say where they were taken, so every district and suburb on the map counts as hinted. The wins are kept.

## Limits

- **Some dark is forgiven.** A district can be won with thin shadows left, and no ring on them. The most that a search found in the twelve districts was about 120 square meters in all, as 30 stones in The Flatiron. One suburb left about 195.
- **A patch has one ring,** however far its arms reach. The rest of it is only dotted.
- **Saved text that isn't JSON starts the page afresh,** without a word. The text is kept, but nothing on the page can bring it back.
- **The last save wins.** If two tabs save within a few milliseconds, one change can be lost, since the browser has no lock on that storage. A tab that hasn't yet heard of another's move in the same district also saves over it.
- **A hint is remembered only as well as the browser saves it.** With its storage full, a reload forgets the hint. So does a save by a tab that's still running the page from before there were stars.
- **In the close view,** a sliver within a pole's reach can't be tapped, and chalk can be out of sight.
- **A second finger does nothing during a drag,** so a pinch on the picture can swing a lamp.
- **A tap on a chalked pole hangs the usual lamp,** which may not be the chalked one.
- **Hints name a lamp by color and angle,** which a screen reader can't always match to the tray.
- **On a short screen, Tab can go to buttons that are hidden behind the win's message.**
- **Very large text can push Hint off a narrow screen.**
- **After a move to a sharper screen,** the picture is coarse until a reload.
- **An address ending in "index.html" shows no game.**

## The rules, and how they're kept

`stet prove` proves the claims for every input. The rules are in site/src, in rules/, hints/, city/ and play/.

**No proof reaches the screen or the browser's storage.** So for every rule below, it's only tested that the page draws and says what was worked out, that presses and keys do what they should, and that saves survive a reload, a second tab and damage.

**Light never passes through a building.**
- Proved: a spot is lit exactly when it's in a lamp's wedge, and the line from that lamp touches no building. Each wedge has its lamp's pole, aim and angle.
- Only tested: which spots a wedge holds, and that a drawn beam, which is worked out separately, covers the same stones.

**Each pole holds at most one lamp.**
- Proved: two lamps are never on one pole, and two poles never stand on one spot.

**Every dark patch that prevents a win is pointed out, in either view.**
- Proved: stones pave the whole district, and one is dark exactly when its middle is neither lit nor built on. The patches hold exactly the stones that prevent a win, and finding them always finishes. Each is in one piece, touches no other, and has its own ring. The ring encloses at least one of its stones, and all of them if their middles fit in a 34-meter square. The meter says 100% only when there's no patch.
- Proved: each patch whose ring's middle is out of view belongs to a mark, and the marks' counts add up to just those patches. The whole view has no marks.
- Only tested: what counts as inside a ring, that a sprawling patch's ring is at its heart, and the meter's other figures. What counts as out of view, where a mark stands and points, and that it's clear of the poles and the other marks.

**A district is offered only after a full lighting has been checked.**
- Proved: every district has a way to hang its own lamps that lights every street stone, and so wins. None is won with no lamp hung. No pole is on or in a building, and no building covers ground outside the box round its corners. The check leaves out no building, pole or lamp, and refuses only a plan that breaks one of these rules or puts two poles on one spot.
- Checked on every survey: a new suburb's lighting also reaches every whole meter of street.
- Only tested: that the screens offer only checked districts, that a well-formed building is accepted, and that a survey finds a suburb. The twelve districts' lightings are tested at every whole meter too, and miss one point in Crooked Lane and one in Six Ways.

The twelve districts are checked as the page is built, and a suburb when it's made and whenever it's loaded. Saved lamps and wins are checked as they're loaded too. So a change to a district, or to what counts as dark, takes off the map any win that no longer holds.

**Each completed district joins the map.**
- Proved: recording a win marks its district as lit. No other move does, and no move takes the mark away. The map counts a district as lit exactly when it's marked and its saved lamps do win. Each way of moving a lamp calls the step that records any change.
- Only tested: that this step comes after the move and records the lamps that are shown, and which districts the power has reached.

**The verdict is never wrong.**
- Proved: the first hint gives a verdict exactly when every lamp is hung. For as long as that stands, it says "can win" exactly when some whole-degree aims win from those poles.
- Only tested: that the search ends, and that it's about the lamps on the board.

**Doing what the hints say wins, in at most two steps for each lamp.**
- Proved: the goal always wins. The search for it turns just one lamp if that can win, and keeps every pole if turning can. A lamp's only steps are its pole and its aim. A hint moves no lamp, and never gives a step that's done or already chalked. Neither a hint nor doing its step undoes another step or clears the hints, and the steps never run out before a win. Turning lamps keeps the goal and the verdict. Chalk goes only when its step is done, or the hints start afresh.
- Only tested: what counts as done, and which moves start the hints afresh. That the hints lead to the nearest goal, that poles come before aims, and that no lamp is turned needlessly.

**A star is never given where a hint came first, and play never takes one away.**
- Proved: recording a hint marks its district as hinted, unless it's already won. Nothing else in play adds or removes a mark, except that a new suburb starts unmarked. The map gives a star to exactly the districts that are lit and unmarked. The step that shows a hint always records one.
- Only tested: that every hint goes through that step, and is recorded for the right district.

**Going into or out of the close view never moves a lamp, changes the meter or costs a star.** A drag that's under way is given up, so its lamp and the meter go back to how they were before it.
- Proved: switching the view leaves the lamps, the chosen lamp and Undo as they were, records neither a move nor a hint, and ends any drag. It goes close exactly when it was whole and there's a patch.
- Only tested: that the button and Z do nothing but switch it, and that the meter depends only on the lamps. That Hint and a win bring back the whole district, and that nothing else moves the view.

**In the close view, a tap or a drag acts on the spot that's shown under it.**
- Proved: the view is a third as wide as the whole picture, and lies inside it. It's centered on the ring of a patch with the fewest stones, unless an edge stops it, and has room for that whole ring. Turning a spot into a place in the picture, and back, gives the same spot. A pole that's out of view can't be pressed or dropped on, and a lamp that's carried out of view and let go changes nothing.
- Only tested: what counts as out of view, that the picture, the letters and the pointer line up, and that the picture is sharp.

**A press on a beam takes a lamp that lights the very spot that's shown under it.**
- Proved: of the lamps that are found to reach the spot, one is picked. It's the chosen lamp if that's among them, or if there are none.
- Only tested: which lamps reach a spot. That's held to the beams' drawn outlines, to within a centimeter. That poles and the knob come first, and that the press then takes the lamp that was picked.

What's proved about recording a move or a hint, and about switching the view, rests on Stet's experimental model of a page. It covers today's ways of moving a lamp. In case another is added, the page tests check these after every event:

- No move is waiting to be recorded.
- The lamps that are moved, and the hints, are those of the district that's shown.
- No hint is shown without being counted against the star.
- The view is whole while the lamps win.

**A hint never waits on the connection for more than two seconds,** and should come within that time. Both are only measured. The first hint's search runs in a worker, or on the page if that hasn't loaded in half a second. test/hint_connection.mjs asks the built site for hints on slow, stalled and refused connections, and checks that nothing changes when they come back. test/hint_time.mjs times the slowest lamps that were found, in the three largest districts and some 330 suburbs of six lamps. The worst takes about half a second on a desktop machine, or a second on a stalled connection. No phone has been timed.

The pictures are tested by reading pixels back at points that the rules pick, and not at every stone. In each of the twelve districts, that's every beam, building, ring and patch of one arrangement, and a shadow of each building that casts a wide one. A suburb's beams are tested only as outlines.

Page tests also cover the mouse, fingers and keys, drags that are interrupted, Undo, hints, stars, the close view and its marks, stray taps after a win, two tabs that take turns, and windows down to 320 by 220 pixels. Their windows have no scrollbar, so test/scrollbar.mjs checks on the built site that the picture's full width shows beside one. Nothing tests how the sounds sound.

## Where things are, in site/src

| | |
|-|-|
| rules/ | buildings, wedges, lamps on poles, darkness, and the check that makes a district |
| city/ | the twelve districts, the planner that chose their poles and lamps, suburbs, and progress |
| hints/ | whether turning can win, the goal, and the steps that lead to it |
| play/ | what presses, drags and keys do, what's in view, and what's marked and chalked, with no page in it |
| shapes/ | the outlines of beams, roofs and the map |
| paint/ | drawing those on a canvas, and the tests that read it back |
| views/ | the two screens and their parts |

Of Stet's own parts, the page uses the look, icons, dialog, tooltips, shortcuts and extra/undo. It leaves out extra/zoomable and extra/gestures, since they pan and zoom by drags and arrow keys, which here move a lamp or a beam. The close view has to stay put, and is drawn afresh so that it's sharp. It leaves out toasts, since a win's message has to stay, and mustn't cover the district.
