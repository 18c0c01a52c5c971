# Quayside Stockpile Planner

A page for planning heaps of bulk cargo on a quay. Enter each cargo's tonnage, density, natural slope and dates, and its heap grows to that volume, leaning on any walls and spilling round their ends. Lorries then draw it down day by day. The page shows what each position holds, when cargoes would touch or overload the quay, and the least that must go before each ship.

It's written in Stet, whose pages are experimental, and has only been tried in Chromium.

    stet run --watch    # serves the page
    stet test           # runs the tests, which need Chromium
    stet prove          # proves the claims

## Using it

It opens with three ships and two faults to mend: the gravel is too much for its bay, and the salt is still there when the ore arrives.

- **Drag** a heap, a wall or a patch of weak ground. Drag its knobs to stretch it, as from a cone to a ridge. The arrow keys work too, and Escape cancels a drag. The warnings follow at once. The ships' list, and the last day of a warning about collected cargo, take a search, so they catch up when the drag rests for 0.2 s or ends. A held arrow key and the tonnage slider count as drags.
- **Enter figures** in the panel, where they count once you press Enter or leave the field. Its slider tips more or less cargo, in steps of 50 t. That reaches a third past the capacity, or just past the tonnage if that's more, and keeps its scale until it's let go. A slice through the heap shows what limits it.
- **Have lorries collect** a cargo, at so many tons a day, after a wait, and with or without weekends. With a lorry load, of up to 100 t, the panel counts the lorries for each day and for the last one. With 0 they aren't counted. The four settings are printed under the table.
- **Pick a day** on the timeline, or play the plan through, which stops on each day that a heap comes, is smaller or has gone. Each bar has its names above its stock. The picture, its labels, the ground load and the table's last two columns have that morning's stock. The capacity, the slider, the slice and the totals have the heap as it was tipped. Labels move aside for each other, for as long as the picture has room. A date that isn't in the current year, by the browser's clock, is always written with its year.
- **Ground load** colors the heaps by their weight on the ground. **Capacity map** shows what the chosen heap would hold all over the quay, and moves it to the place that you press.
- The plan is saved in the browser, and changes can be undone. The menu saves it to a file, opens one or prints it. A file with a name or a figure that the page doesn't know is refused, but a field that's left out takes its default.

## Its rules

The quay is divided into squares of one metre, and depths are whole millimetres. The proofs are about heaps on those squares, and about calls that return. Where a rule is tested against "the slow model", that's one with no squares, among up to three walls at any angle.

**Every ton is in a heap or reported as having no room.**
- Proved: the two add up to the tonnage, for each cargo and in all. No ton is turned away until the position is full, and any that are get a warning. The heap's squares weigh at least what it's said to hold, both by their middles and by their quarters, and wouldn't if it were a millimetre lower.
- Proved: a heap has each square that the search for cargo's way reaches, once, and none that's off the quay or on a wall. Each is below the peak by its run times the slope. On a quay with no walls, each counts as a square metre, that run is the straight distance from the crest, and no square that the heap could cover is left out.
- Only tested: the sums for a straight distance, for a slope's tangent and for a quarter's depth. With no walls near, a capacity is never more than the real cone or ridge holds at its limit, so tipping it never makes the heap too high, heavy or wide. The height and greatest load of any tonnage are never under the real heap's, until they're rounded to be shown. These are compared with the formula, for any direction, slope, density and kind of limit.
- Only tested, against the slow model: on a quay with walls, which parts of a crest tip, that the search finds the shortest way to every square, and how much ground a square beside a slanting wall stands for. Among short walls of 4 m, a capacity is within 10 m³ and 5% of the model's. Between two long walls at any angle, it's over the formula's by at most 0.2 m³ for each metre of crest, and under by at most 0.5 m³, and what it holds tops neither wall. Beside long walls that run along the quay, it's never over. Those figures are for a slope of 45°.
- **How low a capacity can be:** each quarter of a square is weighed by the average of its corners, which leaves out a little at the crest and the toe. With no walls near, at 45°, that's at most 1/15 m³ for each metre of crest and 1/4 m³ for each metre from crest to toe. Those go with the slope's tangent, and rounding takes up to a ton and a layer 4 mm deep. It comes to 0.1% to 0.3% of a heap that's 10 m high, and at most 20 t of a 100 m ridge of ore that's under 3 m. A ridge whose toe can't get 0.25 m from its crest may be said to hold nothing.
- **Where it stops:** a square in a tight corner can be out by a few cubic metres, and a crack under a metre wide can be said to hold less than it does.

**On every day from its ship's, each ton is still there, collected, or reported as having no room.** Each collection day takes what its lorries carry, or what's left, and a heap counts at its morning stock all day. Tons with no room are never collected, and never join the heap. An emptied heap is gone the next morning, and its dates end there, but one that starts empty keeps its dates. All that's left goes on the last of its days on the quay.
- Proved: the three add up to the tonnage, each day takes just that much, and the dates are just the days that it's there. What goes on a last day is worked out just when a rate won't have emptied it. Each day's heap is the one that its stock would make if it were tipped there, and never covers more or weighs more than the day before's.
- Only tested, against the calendar: which days are Saturdays and Sundays.

**With a lorry load set, each day but the heap's last takes a whole number of full lorries, and no more than the rate.** A collection day has as many as fit within the rate, which stays as it was typed. A rate under one load fills none, so nothing goes before the last day, and that isn't a warning. With a load of 0, they carry just the rate.
- Proved: what's collected on those days is whole loads, and within the rate. A day's lorries are the most that fit, and with a load of 0 a day takes the rate. The lorries for a last day's tons are the fewest that carry them.
- Only tested: that a rate under one load gets no warning of its own, and that the panel shows those counts.

**No cargo gets through a wall.** It lies behind one only where it has run round the wall's end, or where its crest goes on over open ground on that side. The part of a crest that's on a wall tips nothing.
- Proved: cargo gets to each of its squares by straight legs from a part of the crest that tips. Each leg has passed a check that it's clear of the walls, and no wall near the crest is left out of that check.
- Only tested: the check itself, against whole-number geometry, and which parts of a crest are on a wall. The squares, and the picture of the cargo, the walls and their joints, are compared with the slow model.

**Different cargoes on the quay on the same day never come within the gap without a warning.** A wall between them doesn't excuse the gap, which is measured straight through it. To let cargoes share a wall that runs along or across the quay, set the gap to 1 m. A warning goes by each day's heaps, and gives just the days on which they're too close, and their least distance.
- Proved: with no rate set, two cargoes get a warning if they share a day and any marks of their footprints are closer than the gap, and no other pair does. It's for all the days that they share, and its distance is the least between their marks, rounded down. The marks include the middle of every covered square.
- Proved, with any rates: on each day of a warning, some heaps that are no larger than that day's have marks within the gap. On every other day, and for every other pair, some that are no smaller have marks that keep it. So if two heaps cover squares within the gap on some day, a warning has that day, and no more than their distance. The distance is the least between the first day's marks, if those are within the gap.
- **Why it isn't just each day's own marks:** those shrink unevenly, usually by a few centimetres, as when a heap comes away from a wall. By their own marks, 357 t can be too close where 367 t aren't. So one search finds the most that may be left, and the warning, the capacity map and the ship's figures all go by it. Within such a stretch, tipping a day's stock afresh may get a different answer. Both are early, and neither is late.
- Only tested: that the days and the distance are never late and at most a metre early for two real cones, and that among walls the days are those of heaps tipped afresh, give or take 15 cm.
- Proved: if a heap runs 2.5 m or more, and cargo could go on to every square that touches it, each step from a covered square to a bare one is marked a fifth of a step past where the depth comes to nothing.
- Only tested: the marks of any other heap, and that all marks are outside the real toe, so that a warning is never late. They're compared with the formula for a ridge, for any slope and density, and with the slow model.
- **How early a warning can come:** each toe is marked about 0.2 m too far out, so it's usually about half a metre, and at most a metre, behind a wall too. The exception is a heap in a crack between walls that has just one square across it. The squares can leave it too little room there, so it's drawn longer than it is, and the warning goes by the longer heap. In a crack under a metre wide, that can be several metres further.

**A heap's stated capacity respects wall height and the ground's load limit.**
- Proved: up to its capacity, no square's middle is above a wall whose face is within a metre, or over the load limit of a patch that it's in, or on the apron or an edge. The crest itself is never above the stacker or over the quay's load limit. The claims say what these mean, and their units, in rules/limits.stet, which shares no sums with the code.
- Proved: the heap is also no higher than a wall at the place where it was found to meet that wall's face first, no heavier than a patch bears at the place where it was found to come onto that patch first, and down to nothing where it was found to come to the apron or an edge first. The capacity is the most whole tons, as the squares weigh them, for which all of this holds.
- Only tested: finding those places. Against the slow model, a full heap is above no part of any wall's face, is on no part of the apron, is over no edge, and overloads no part of a patch as that's drawn, which is half a metre past its corners' figures. Which limit is named as the cause is only tested too.
- **Where it stops:** a full heap is usually short of a wall's top by its fall in half a metre, which is 0.4 m of gravel, since the square beside the wall is kept under the top too.

**Heaps that overlap never overload the ground without a warning.** That goes by each day's heaps too.
- Proved: if they're too heavy for a square's middle on any day, a warning names them all, from that day or earlier. Each such warning is true on its day, and has the real load and limit.
- **Where it stops:** between the middles, their joint load isn't judged, so 3.1 t/m² at the edge of a patch that bears 3.0 may get no warning about the load. They always get the warning that they're touching.

**Each ship is told the least that must go before it.** For each heap that would be within the gap at full size, that's the tons, the days late or to spare, and for a late heap the least daily rate, if any collection day comes before the ship. Once that rate is set the pair has no gap warning, and a ton a day less would bring one back. With a lorry load, it's a whole number of loads. If that's over 1,000,000 t, which can't be entered, the ship is told that no rate would do.
- Proved: each ship is listed once, in order, with just the other heaps that have come by its day and whose marks at full size are within the gap of its own. With just the tons that it's told gone, the marks keep the gap, and with a ton more left they don't. The days are counted to the first morning on which those have gone.
- Proved: a heap that came earlier is called late just when the pair has a warning. With all else as it is, the pair then has one at every rate below the one that's told, and at no other. If no rate is told, there's no collection day before the ship or the highest rate's lorries take too little, and it has one at every rate.
- Only tested: that while the later heap is full, the warning lasts for as many days as the earlier is late.

**A place that the capacity map calls clear gets no warning once the heap is moved there.**
- Proved: if nothing else in the plan has changed, the heap then holds what the map said, and is in a warning of some kind just when the map didn't say clear.
- Only tested: that the map is worked out again when the plan changes, and that no two cargoes have the same id, which this rule and the one before it rely on.

**Raising or lowering a limit that a full heap doesn't reach never changes what its position holds.**
- Only tested: for the stacker's height, the ground's load limit and a wall's length.

All that the page draws and says is only tested. Page tests read it back, and compare it with figures that were worked out separately. After changing how cargo spreads or is marked, run `stet test --for 10m site/src/rules`, since a fault among walls may show in only one scene of thousands.

## What it assumes

- Two cargoes of one material are still different cargoes.
- Each day's heap is the one that its stock would make if it were tipped at that crest. **That assumes the crew trims it evenly.** A heap that's dug from one side keeps its far toe where it was, and may be nearer a neighbor than the page says.
- Walls stand for the whole plan.
- A heap stops at its first limit, and the rest has no room. A neighbor doesn't limit a heap, but raises a warning.
- Walls are one metre thick, with round ends, and no freeboard can be set. Cargo that comes within about 2 cm of one counts as leaning on it. Their own weight and strength aren't checked.
- A wall whose last square touches another wall's, if only at a corner, is joined to it, and no cargo slips between them. That shuts a slit of up to 0.9 m. The joint is as high as the lower wall, and is drawn so, in 3D and in plan. A crest tips nothing into a crack between walls that has no square's middle within about 1.5 m.
- A smaller quay, or an opened file, brings in any heap or wall that it would leave outside, each by itself. A message names them and offers Undo. It stays until it's dismissed, or anything but the quay's size changes, and its Undo takes back any sizes that were tried since. That the list has just what moved is proved, and so is that weak ground stays where it is. The message itself is only tested.
- Tons are metric. The quay can be up to 400 by 200 m, a cargo up to 1,000,000 t, and the gap from 1 to 30 m.

## The code

In site/src, rules/ has the model and its claims, with no vars or views, and rules/proofs/ has their longer proofs. picture/ projects and paints it, state/ has what changes as it's used, and views/ has the markup.

It uses Stet's look, data table, undo, tabs, menu, dialog, toasts, shortcuts, uploads and icons. It leaves extra/zoomable, since dragging the picture has to move heaps and not pan, and extra/panes, since the page scrolls and doesn't fill the window. It has no tooltips, since its hints are written out, where a finger can reach them too.
