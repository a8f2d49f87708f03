# Wedges of Light

The power is coming back to a blacked-out city, but each district gets only a few narrow floodlights. Hang them on its poles, and swivel them until no corner stays dark. Each district that you finish glows on the city's map, with the very beams that won it, and passes the power on to its neighbors.

There are twelve districts, and the page can survey up to 24 suburbs of its own making. It's written in Stet, whose pages are experimental, and it has been tried only in Chromium.

    stet run --watch    # serves it at http://127.0.0.1:8080
    stet release        # writes the site to site/dist

## How to play

- **Tap an empty pole** to hang the next lamp, or drag a lamp there from the tray.
- **Drag a beam** to swing it. A tap in the dark swings the chosen lamp just far enough to face that spot.
- **Drag a lamp** to another pole to move it, or off the district to take it down.
- **Look closer**, or Z, magnifies the smallest dark patch three times.
- **Hint** says whether your poles can win, and then chalks up one step at a time. A first win with no hint earns a star.
- With a keyboard, Tab and Enter choose lamps and poles, and the left and right arrows turn. The **?** button lists the rest.

Your lamps, wins and suburbs are saved in the browser. Two tabs on one district show the same lamps, and a move in one clears the other's Undo. Leaving the map stops a survey that's under way.

If a saved entry is damaged, only that one is lost, along with any power that it passed on. A damaged suburb takes its win with it, and a damaged list of hints takes the stars. If the text isn't JSON at all, the page starts afresh. The next save keeps any text that couldn't all be read aside, under another key.

## What counts as dark

The brief leaves this open. A district is 200 meters square and is paved with 2-meter stones, and a stone is lit if light reaches its middle. One dark stone by itself is forgiven. Two or more that touch, even at a corner, are a patch, and any patch prevents a win. So a hairline of shadow that runs between the stones' middles doesn't count.

Every stone of a patch is dotted. A sliver is circled whole, and a sprawling patch gets a ring at its heart. A ring that would run off the whole picture is flattened along its edge, so it's always a closed line there.

## The close view

Look closer, or Z, shows a third of the picture's width in the same space. It's centered on the ring of the patch with the fewest stones, and shifted just enough to stay inside the whole picture. Then it stays put, whatever the lamps do. That ring is whole when the view opens. Other rings may be cut off or out of view, and the meter still counts them.

The same button or key brings back the whole district, and so do a press of Hint and a win, even one in another tab. It's disabled while the lamps win. Any change of view gives up a drag that's under way. The close view isn't saved, shared between tabs or undone, and holding Z down counts as one press.

A press does what it would at that spot in the whole view, so a pole's reach is magnified along with the pole. There are two exceptions:

- A pole is out of view if its middle is. It then has no letter, and can't be pressed, dropped on or reached by Tab, even if its rim shows.
- A lamp that's let go outside the close view returns to where it was, even over the tray. One that's let go in view, but past the district's edge, is still taken down.

## Hints

**The verdict.** When every lamp is hung, the first hint says only whether turning can win from these poles. That's exact, over all whole-degree aims, and counts a win that leaves a forgiven stone dark. With a lamp in the tray, hints begin with a step.

**The goal** is a winning lighting that's chosen from the lamps as they stand, by the first of these that works:

1. Turning one lamp.
2. Turning several.
3. Hanging one lamp on an empty pole, or having two hung lamps trade poles, and then turning.
4. The district's checked lighting, with lamps of equal angle standing in for each other so that the fewest move.

A lamp stays in the tray if the goal can do without it. A lamp is turned only if the goal would fail with it left as it is, and that's asked again at each hint, so a harmless nudge isn't sent back.

**The steps.** Each further hint gives one step, in words and in chalk, and all poles come before any aim. A trade is one step. The words are those of the latest step that's still to do. A step is done when its lamp is let go on that pole, or at exactly that aim, and then its chalk goes. A win hides any chalk that's left.

Turning lamps keeps the goal. Hanging a lamp off the goal's pole for it, or taking one down, clears the chalk and the verdict, even by Undo or in another tab. A lamp that's displaced by one going to its goal's pole doesn't count. The verdict goes as soon as any lamp changes poles, since it was about the old ones. A hint is dropped, and costs nothing, if the lamps move while it's being worked out. Chalk doesn't survive a reload.

With a keyboard, Enter on a taken pole only chooses the lamp that's there, unless the lamp that's picked in the tray is chalked for that pole.

## Stars

A district or suburb that's first won with no hint shown in it, not even a verdict, earns a star. Hints are saved as they're shown, so no reload, Undo or second tab wipes one out. Hints after the win cost nothing, and wins from before there were stars have theirs. If the saved list of hints is damaged, nobody can say where they were taken, so every district and suburb on the map counts as hinted. The wins are kept.

## Limits

- **Some dark is forgiven.** A district can be won with thin shadows left, and no ring on them. The most that a search found was about 40 square meters in all, in The Gasworks.
- **A patch has one ring,** however far its arms reach. The rest of it is only dotted.
- **Saved text that isn't JSON starts the page afresh,** without a word. The text is kept, but nothing on the page can bring it back.
- **The last save wins.** If two tabs save within a few milliseconds, one change can be lost, since the browser has no lock on that storage. A tab that hasn't yet heard of another's move in the same district also saves over it.
- **A hint is remembered only as well as the browser saves it.** With its storage full, a reload forgets the hint. So does a save by a tab that's still running the page from before there were stars.

## The rules, and how they're kept

The rules are in site/src/rules and site/src/hints, in whole numbers, and those of the close view are in site/src/play. `stet prove` proves their claims for every input. No proof reaches the canvas or the browser's storage.

| Rule | Proved | Only tested |
|-|-|-|
| Light never passes through a building. | A point counts as lit exactly when it's in a lamp's wedge, and no point of the line from that lamp is on or in a building. Each wedge has its lamp's pole, aim and angle. | That a wedge holds the points within half its angle of its aim. That a beam's outline, which is worked out separately, covers the same stones, among any buildings. That the board, the map and the searchlights draw those outlines. |
| Each pole holds at most one lamp. | No arrangement can have two lamps on one pole, and no two of a district's poles stand on one spot. | That a saved arrangement which breaks this is dropped, and takes nothing else with it. |
| Every dark patch that prevents a win is pointed out. | The stones pave the whole district, and one is dark exactly when its middle is neither lit nor built on. The patches hold exactly the stones that prevent a win, and finding them always finishes. Each patch is in one piece, touches no other, and has its own ring. That ring encloses at least one of its stones, and all of them if their middles fit in a 34-meter square. The meter's figure is 100 only when there's no patch. | The formula for whether a ring encloses a stone, which the claim shares with the code. That every patch's ring and dots are drawn in the whole view, even during a drag. That a sprawling patch's ring is at its heart. The meter's other figures. |
| A district is offered only after a full lighting has been checked. | A `District` can't exist without an arrangement of its own lamps that leaves no stone dark, and that arrangement wins. No district is won with no lamp hung, and no pole is on or in a building. No building covers ground outside the box round its corners. The check is given all of a draft's buildings, poles and lamps, and refuses no plan that's sound. A newly surveyed suburb's lighting leaves no ground dark at any whole meter, which is checked on every survey. | That the screens offer nothing else, though they take only a `District`. That sound corners are accepted as a building. That the planner finds lightings. That the twelve districts' lightings also reach every whole meter, but for one point in Crooked Lane and one in Six Ways. |
| Each completed district joins the map. | Recording a move keeps its lamps, marks its district as lit only if the move wins or it was lit already, always does so for a win, and never unmarks one. The map's list shows as lit just those that are marked, and whose saved lamps do win them. Each of the three handlers that move lamps calls `commit`, which calls `saved.record` whenever the lamps have changed. | That `commit` comes after the move, and records the lamps that are shown. That a record is saved, and survives a reload, a second tab and damage to other entries. Which districts the power has reached. The map's picture. |
| The verdict is never wrong. | There's a verdict at first just when every lamp is hung. For as long as it's held, it says that turning can win exactly when some whole-degree aims win from the lamps' poles, by the rule that decides any win. | That the search ends. That the page shows the words for that verdict, about the lamps that are on the board. |
| Doing what the hints say wins, in at most two steps for each lamp. | The goal always wins. It turns just one lamp if that can win, and keeps every pole if turning can. Each lamp has two steps. A hint chalks one that's neither done nor chalked, and moves no lamp. Neither a hint nor doing its step undoes another step or clears the hints, and if nothing is chalked and there's no step to give, the lamps win. Turning lamps keeps the goal and the verdict, and chalk goes exactly when its step is done, unless the hints start afresh. | What counts as done, which the claims share with the code. That one change of poles is found if any can win, and that the last resort moves no more lamps than it should. That poles come before aims, and that no lamp is turned needlessly. Which moves start the hints afresh. The words and the chalk. That a drag or a key does what a step says. |
| A star is never given where a hint came first, and play never takes one away. | A hint marks its district just when that has no saved win that holds. No move or other hint changes a mark, and nor does a survey, except to start its own suburb unmarked. The map's list gives a star to just those that are lit and unmarked. `show_hint` always calls `saved.note_hint`. | That every hint goes through `show_hint`. That marks are saved, and survive a reload and a second tab. Old and damaged saves. The warning, the message and the map's count. |
| Going into or out of the close view never moves a lamp, changes the meter or costs a star. | The button's and the key's handler leaves the lamps, the chosen lamp and Undo as they were, and records neither a move nor a hint. A change of view ends any drag. The view goes close exactly when it was whole and there's a patch. | That the meter follows from those lamps alone. That Hint and a win bring back the whole district, and that nothing else moves the view. |
| In the close view, a tap or a drag acts on the spot that's shown under it. | The formula that reads a pointer undoes the one that places a spot, but for rounding. The view is chosen by a patch with the fewest stones. It's a third as wide as the whole picture, lies inside it, and is off that ring's middle only where an edge stops it. It hides nothing of the picture within 29 meters of that middle, which is as far as a ring goes. A pointer never finds a pole that's hidden, and letting go of a lamp at a hidden spot changes nothing. | What counts as hidden, which the claims share with the code. That the canvas, the letters and the pointer all use those formulas, with the same view. That the picture is sharp. |

The twelve districts are checked as the page is built. A suburb is checked when it's made, and again whenever it's read from storage. Saved lamps are checked as they're read, and so are saved wins. So a change to a district, or to what counts as dark, takes off the map any win that no longer holds.

The claims about handlers rest on Stet's experimental model of a page. They name today's ways of moving a lamp, so a `tested claim` also checks, after every event of every page test, that no move is waiting to be recorded. Another checks that the lamps being moved are those of the district that's shown. Two more check that the hints are about those lamps, and that none is shown while it would still cost a star. A fifth checks that the view is whole while the lamps win.

The two seconds for a hint are only measured. The first hint's search runs in a worker, or on the page if that can't be loaded. test/hint_time.mjs times the built site on the slowest lamps that were found, in the three largest districts and some 330 suburbs of six lamps. The worst takes under half a second on a desktop machine. No phone has been timed.

The pictures are tested by reading pixels back at points that the rules pick, and not at every stone. In each of the twelve districts, that's every beam, building, ring and patch of one arrangement, and a shadow of each building that casts a wide one. A suburb's beams are tested only as outlines.

Page tests also cover the mouse, fingers and keys, drags that are interrupted, Undo, hints, stars, the close view, two tabs that take turns, and windows down to 320 by 220 pixels. Nothing tests how the sounds sound.

## Where things are, in site/src

| | |
|-|-|
| rules/ | buildings, wedges, lamps on poles, darkness, and the check that makes a district |
| city/ | the twelve districts, the planner that chose their poles and lamps, suburbs, and progress |
| hints/ | whether turning can win, the goal, and the steps that lead to it |
| play/ | what presses, drags and keys do, what's in view and what's chalked, with no page in it |
| shapes/ | the outlines of beams, roofs and the map |
| paint/ | drawing those on a canvas, and the tests that read it back |
| views/ | the two screens and their parts |

Of Stet's own parts, the page uses the look, icons, dialog, tooltips, shortcuts and extra/undo. It leaves out extra/zoomable and extra/gestures, since they pan and zoom by drags and arrow keys, which here move a lamp or a beam. The close view has to stay put, and is drawn afresh so that it's sharp. It leaves out toasts, since a win's message has to stay, and mustn't cover the district.
