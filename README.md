# Quayside Stockpile Planner

A page for planning heaps of bulk cargo on a quay. Enter each cargo's tonnage, density, natural slope and dates, and its heap grows to that volume, leaning on any walls and spilling round their ends. The page shows what each position holds, when cargoes would touch or overload the quay, and what must clear before each ship.

It's written in Stet, whose pages are experimental, and has only been tried in Chromium.

    stet run --watch    # serves the page
    stet test           # runs the tests, which need Chromium
    stet prove          # proves the claims

## Using it

It opens with three ships and two faults to mend: the gravel is too much for its bay, and the salt is still there when the ore arrives.

- **Drag** a heap, a wall or a patch of weak ground. Drag its knobs to stretch it, as from a cone to a ridge. The arrow keys work too, and Escape cancels a drag.
- **Enter figures** in the panel, whose slider tips more or less cargo. A slice through the heap shows what limits it.
- **Pick a day** on the timeline, or play the plan through.
- **Ground load** colors the heaps by their weight on the ground. **Capacity map** shows what the chosen heap would hold all over the quay, and moves it to the place that you press.
- The plan is saved in the browser, and changes can be undone. The menu saves it to a file, opens one or prints it.

## Its rules

The quay is divided into squares of one metre, and depths are whole millimetres. The proofs are about heaps on those squares, and about calls that return.

**Every ton is in a heap or reported as having no room.**
- Proved: the two add up to the tonnage, for each cargo and in all. No ton is turned away until the position is full, and any that are get a warning. The heap's squares weigh at least what it's said to hold, and wouldn't if it were a millimetre lower.
- Only tested: the heap's shape, which is how far cargo runs to each square, and that no square is counted twice or left out. Large cones and ridges match their formulas to 0.05%.

**No cargo gets through a wall.** It lies behind one only where it has run round the wall's end, or where its crest goes on over open ground on that side. The part of a crest that's on a wall tips nothing.
- Only tested: the squares and the picture are compared with a slow model that has no squares, among up to three walls at any angle.

**Different cargoes on the quay on the same day never come within the gap without a warning.** A wall between them doesn't excuse the gap, which is measured straight through it. To let cargoes share a wall that runs along or across the quay, set the gap to 1 m.
- Proved: two cargoes get a warning if they share a day and any marks of their footprints are closer than the gap, and no other pair is listed as clashing. The marks include the middle of every covered square.
- Only tested: the marks along a heap's toe, and the distance that's shown. They're compared with the same model, also where cargo has run round a wall. A warning is never late, and the distance shown is never more than the real one.
- **How early a warning can come:** each toe is marked about 0.2 m too far out, so it's usually about half a metre, and at most a metre, behind a wall too. The exception is a heap between slanting walls with under about 5 m of ground between them. Whole squares can leave it too little room there, so it's drawn longer than it is, and the warning goes by the longer heap. In a passage under 2 m wide, that can be several metres further.

**A heap's stated capacity respects wall height and the ground's load limit.**
- Proved: up to its capacity, no square of a heap is above a wall that it's beside or the stacker, or over the load limit of the quay or a patch, or on the apron or an edge. The capacity is the most whole tons for which that holds.
- Only tested: which squares count as beside a wall or inside a patch, the conversion of units, and the warning when overlapping heaps overload the ground together.

**Raising or lowering a limit that a full heap doesn't reach never changes what its position holds.**
- Only tested: for the stacker's height, the ground's load limit and a wall's length.

Which heaps are in a ship's way is only tested. So is all that the page draws and says, which page tests read back and compare with figures that were worked out separately.

## What it assumes

- Two cargoes of one material are still different cargoes.
- A heap is at its full size from its ship's day to its last. Walls stand for the whole plan.
- A heap stops at its first limit, and the rest has no room. A neighbor doesn't limit a heap, but raises a warning.
- Walls are one metre thick, with round ends and no freeboard. Their own weight and strength aren't checked.
- A wall whose last square touches another wall's, if only at a corner, is joined to it, and no cargo slips between them. A crest tips nothing into a crack between walls that has no square's middle within about 1.5 m.
- Tons are metric. The quay can be up to 400 by 200 m, a cargo up to 1,000,000 t, and the gap from 1 to 30 m.

## The code

In site/src, rules/ has the model and its claims, with no vars or views. picture/ projects and paints it, state/ has what changes as it's used, and views/ has the markup.

It uses Stet's look, data table, undo, tabs, menu, dialog, toasts, shortcuts, uploads and icons. It leaves extra/zoomable, since dragging the picture has to move heaps and not pan, and extra/panes, since the page scrolls and doesn't fill the window. It has no tooltips, since its hints are written out, where a finger can reach them too.
