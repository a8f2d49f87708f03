# Wedges of Light

The power is coming back to a blacked-out city, but each district gets only a few narrow floodlights. Hang them on its poles, and swivel them until no corner stays dark. Each district that you finish glows on the city's map, with the very beams that won it, and passes the power on to its neighbors.

There are twelve districts, and the page can survey up to 24 suburbs of its own making. It's written in Stet, whose pages are experimental, and it has been tried only in Chromium.

    stet run --watch    # serves it at http://127.0.0.1:8080
    stet release        # writes the site to site/dist

## How to play

- **Tap an empty pole** to hang the next lamp, or drag a lamp there from the tray.
- **Drag a beam** to swing it. A tap in the dark swings the chosen lamp just far enough to face that spot.
- **Drag a lamp** to another pole to move it, or off the district to take it down.
- **Hint** chalks up one lamp's pole, and then its aim.
- With a keyboard, Tab and Enter choose lamps and poles, and the left and right arrows turn. The **?** button lists the rest.

Your lamps, wins and suburbs are saved in the browser.

## What counts as dark

The brief leaves this open. A district is 200 meters square and is paved with 2-meter stones, and a stone is lit if light reaches its middle. One dark stone by itself is forgiven. Two or more that touch, even at a corner, are a patch, and any patch prevents a win. So a hairline of shadow that runs between the stones' middles doesn't count.

Every stone of a patch is dotted. A sliver is circled whole, and a sprawling patch gets a ring at its heart.

## The rules, and how they're kept

The rules are in site/src/rules, in whole numbers. `stet prove` proves their claims for every input.

| Rule | Proved | Only tested |
|-|-|-|
| Light never passes through a building. | A point counts as lit only if it's in a lamp's wedge, and no point of the line from that lamp is on or in a building. | That a line which misses every building is let through. That a wedge has its lamp's pole, aim and angle. That the beams on the canvas, which are worked out separately, cover the same stones. |
| Each pole holds at most one lamp. | No arrangement can have two lamps on one pole, and no two of a district's poles stand on one spot. | That saved text which breaks this is refused. |
| Every dark patch that prevents a win is pointed out. | The patches that are found hold exactly the stones that prevent a win, and finding them always finishes. Each patch's ring encloses at least one of its stones, and all of them if their middles fit in a 34-meter square. The meter's figure is 100 only when there's no patch. | That each patch is in one piece, and so has a ring to itself. That the rings and dots are drawn. |
| A district is offered only after a full lighting has been checked. | A `District` can't exist without an arrangement of its own lamps that leaves no stone dark, and that arrangement wins. The check refuses nothing that's sound. | That the screens offer nothing else, though they take only a `District`. That the planner finds lightings. |
| Each completed district joins the map. | Recording a move marks its district as lit only if the move wins or it was lit already, always does so for a win, and never unmarks one. The map's list shows as lit just those that are marked. | That each move is recorded and saved, and the map's picture. |

The twelve districts are checked as the page is built. A suburb is checked when it's made, and again whenever it's read from storage. A saved win is trusted, and isn't checked again.

Page tests cover the mouse, fingers and keys, drags that are interrupted, Undo, hints, reloads, a second tab and a phone's screen. Nothing tests how the sounds sound.

## Where things are, in site/src

| | |
|-|-|
| rules/ | buildings, wedges, lamps on poles, darkness, and the check that makes a district |
| city/ | the twelve districts, the planner that chose their poles and lamps, suburbs, and progress |
| play/ | what presses, drags, keys and hints do, with no page in it |
| shapes/ | the outlines of beams, roofs and the map |
| paint/ | drawing those on a canvas |
| views/ | the two screens and their parts |

Of Stet's own parts, the page uses the look, icons, dialog, tooltips, shortcuts and extra/undo. It leaves out extra/zoomable and extra/gestures, since a district always fits the screen and every drag on it already moves a lamp or a beam. It leaves out toasts, since a win's message has to stay, and mustn't cover the district.
