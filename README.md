# Quayside Stockpile Planner

A page for planning heaps of bulk cargo on a quay. Enter each cargo's tonnage, density, natural slope and dates, and its heap grows to that volume, leaning on any walls and spilling round their ends. Lorries then draw it down day by day. The page shows what each position holds, when cargoes would touch or overload the quay, and the least that must go before each ship.

It's written in Stet, whose pages are experimental, and has only been tried in Chromium.

    stet run --watch    # serves the page
    stet test           # runs the tests, which need Chromium. --scripts times a year of ships too
    stet prove          # proves the claims

## Using it

It opens with three ships and two faults to mend: the gravel is too much for its bay, and the salt is still there when the ore arrives.

- **Drag** a heap, a wall or a patch of weak ground. Drag its knobs to stretch it, as from a cone to a ridge. The arrow keys work too, and Escape cancels a drag. The warnings follow at once. The ships' list, and the last day of a warning about collected cargo, take a search, so they catch up when the drag rests for 0.2 s or ends. A held arrow key and the tonnage slider count as drags.
- **Enter figures** in the panel, where they count once you press Enter or leave the field. Its slider tips more or less cargo, in steps of 50 t. That reaches a third past the capacity, or just past the tonnage if that's more, and keeps its scale until it's let go. A slice through the heap shows what limits it.
- **Type a date,** which counts in the same way, as one change. If it doesn't exist, is unfinished or is outside 2000 to 2099, the date stays as it was and a message says so. One that's picked from the calendar counts at once.
- **Have lorries collect** a cargo, at so many tons a day, after a wait, and with or without weekends. With a lorry load, of up to 100 t, the panel counts the lorries for each day and for the last one. With 0 they aren't counted. The four settings are printed under the table.
- **Pick a day** on the timeline, or play the plan through, which stops on each day that a heap comes, is smaller or has gone. Each bar has its names above its stock. The picture, its labels, the ground load and the table's last two columns have that morning's stock. The capacity, the slider, the slice and the totals have the heap as it was tipped. Labels move aside for each other, for as long as the picture has room. A date that isn't in the current year, by the browser's clock, is always written with its year.
- **Ground load** colors the heaps by their weight on the ground. **Capacity map** shows what the chosen heap would hold all over the quay, and moves it to the place that you press.
- The plan is saved in the browser, and changes can be undone. The menu saves it to a file, opens one or prints it. A file with a name or a figure that the page doesn't know is refused, but a field that's left out takes its default.

## Its rules

The quay is divided into squares of one metre, and depths are whole millimetres. The proofs are about heaps on those squares, and about calculations that finish. **That a real heap of those tons is no higher, heavier or wider is only tested, and so is all that the page draws and says.** Tests compare heaps with the formula for a cone or a ridge, and with "the slow model", which has no squares and up to three walls at any angle. REVIEWS.md has the known bugs, of which only number 3 is still open.

**Every ton is in a heap or reported as having no room.**
- Proved: the two add up to the tonnage, for each cargo and in all. No ton is turned away until the position is full, and any that are get a warning. A heap is the lowest, to the millimetre, whose squares weigh what it's said to hold.
- Proved: no square is counted twice, or is off the quay or on a wall, and a heap falls at its slope as it runs from its crest. On a quay with no walls, it runs straight, each square counts as a square metre, and none that it could cover is left out.
- Only tested: the sums for a straight distance, for a slope's tangent and for the depth over each quarter of a square, by which a heap is weighed. With no walls near, a capacity is never more than the real cone or ridge holds at its limit, so tipping it never makes the heap too high, heavy or wide. The height and greatest load of any tonnage are never under the real heap's, until they're rounded to be shown. These are compared with the formula, for any direction, slope, density and kind of limit.
- Only tested, against the slow model: on a quay with walls, which parts of a crest tip, that cargo takes the shortest way to every square, and how much ground a square beside a slanting wall stands for. Among short walls of 4 m, a capacity is within 10 m³ and 5% of the model's. Between two long walls at any angle, it's over the formula's by at most 0.2 m³ for each metre of crest, and under by at most 0.5 m³, and what it holds tops neither wall. Beside long walls that run along the quay, it's never over. Those figures are for a slope of 45°.
- **How low a capacity can be:** each quarter of a square is weighed by the average of its corners, which leaves out a little at the crest and the toe. With no walls near, at 45°, that's at most 1/15 m³ for each metre of crest and 1/4 m³ for each metre from crest to toe. Those go with the slope's tangent, and rounding takes up to a ton and a layer 4 mm deep. It comes to 0.1% to 0.3% of a heap that's 10 m high, and at most 20 t of a 100 m ridge of ore that's under 3 m. A ridge whose toe can't get 0.25 m from its crest may be said to hold nothing.
- **Where it stops:** a square in a tight corner can be out by a few cubic metres, and a crack under a metre wide can be said to hold less than it does.

**On every day from its ship's, each ton is still there, collected, or reported as having no room.** Each collection day takes what its lorries carry, or what's left, and a heap counts at its morning stock all day. Tons with no room are never collected, and never join the heap. An emptied heap is gone the next morning, and its dates end there, but one that starts empty keeps its dates. All that's left goes on the last of its days on the quay.
- Proved: the three add up to the tonnage, each day takes what this rule says, and a heap's dates are the days that it's there. If a rate won't empty it, the tons given for its last day are that morning's stock. Each day's heap is the one that its stock would make if it were tipped there, and never covers more or weighs more than the day before's.
- Only tested, against the calendar: which days are Saturdays and Sundays.

**With a lorry load set, each day but the heap's last takes a whole number of full lorries, and no more than the rate.** A collection day has as many as fit within the rate, which stays as it was typed. A rate under one load fills none, so nothing goes before the last day, and that isn't a warning. With a load of 0, lorries aren't counted, and a day takes the rate.
- Proved: what's collected on those days is whole loads, and within the rate. A day's lorries are the most that fit, and with a load of 0 a day takes the rate. The lorries for a last day's tons are the fewest that carry them.
- Only tested: that a rate under one load gets no warning of its own, and that the panel shows those counts.

**No cargo gets through a wall.** It lies behind one only where it has run round the wall's end, or where its crest goes on over open ground on that side. The part of a crest that's on a wall tips nothing.
- Proved: cargo gets to each of its squares along straight lines, each of which has been checked against the walls near the crest.
- Only tested: the check itself, against whole-number geometry, and that those lines begin on a part of the crest that's off the walls. The squares, and the picture of the cargo, the walls and their joints, are compared with the slow model.

**Different cargoes on the quay on the same day never come within the gap without a warning.** A wall between them doesn't excuse the gap, which is measured straight through it. To let cargoes share a wall that runs along or across the quay, set the gap to 1 m. A warning goes by each day's heaps, and gives the days on which they're too close, and their least distance. Distances are measured between a heap's *marks*, which are the middles of the squares that it covers, and points just outside its toe.
- Proved: if two heaps cover squares whose middles are within the gap on some day, a warning has that day, and no more than that distance. A toe goes past those middles, and that the marks cover all of it is only tested.
- Proved, with no rate set: two cargoes get a warning if they share a day and their marks are within the gap, and no other pair does. It's for all the days that they share, and gives the least distance between their marks, rounded down.
- Proved, with any rates: on a day with a warning, the marks are within the gap at that day's sizes or at some smaller ones. On a day without one, they keep the gap at that day's sizes or at some larger ones. If the first day's marks are within the gap, the warning gives their least distance.
- **Why other sizes come into it:** marks shrink unevenly, usually by a few centimetres, as when a heap comes away from a wall. So 357 t can be too close where 367 t aren't. One search finds how much may be left, and the warning, the capacity map and the ship's figures all go by it. Tipping that day's stock as a new cargo may get a different answer.
- Only tested: that the days and the distance are never late and at most a metre early for two real cones, and that among walls the days are those of heaps tipped afresh, give or take 15 cm.
- Proved: if a heap is clear of walls and edges, and runs 2.5 m or more from crest to toe, it's marked all round, 0.2 to 0.3 m past where its squares come down to nothing.
- Only tested: the marks of any other heap, and that all marks are outside the real toe, so that a warning is never late. They're compared with the formula for a ridge, for any slope and density, and with the slow model.
- **How early a warning can come:** each toe is marked about 0.2 m too far out, so it's usually about half a metre, and at most a metre, behind a wall too. The exception is a heap in a crack between walls that has just one square across it. The squares can leave it too little room there, so it's drawn longer than it is, and the warning goes by the longer heap. In a crack under a metre wide, that can be several metres further.

**A heap's stated capacity respects wall height and the ground's load limit.**
- Proved: up to its capacity, a heap is never above the stacker or over the quay's load limit. At each square's middle, it's no higher than any wall within a metre, unless that one was found to be out of sight and another there wasn't. It's also no heavier than a patch there bears, and off the apron and the edges. rules/limits.stet says what these mean, and shares no sums with the code, apart from what's in sight.
- Proved: it also keeps those limits at the places where it was found to first meet each wall, each patch, the apron and each edge. The capacity is the most whole tons for which all of this holds.
- Only tested: finding those places, and which walls are in sight. Against the slow model, a full heap is above no part of any wall's face that it gets to, is on no part of the apron, is over no edge, and overloads no part of a patch as that's drawn, which is half a metre past its corners' figures. Which limit is named as the cause is only tested too.
- **Where it stops:** a full heap is usually short of a wall's top by its fall in half a metre, which is 0.4 m of gravel, since the square beside the wall is kept under the top too. Beside a slanting wall it can be the fall in a whole metre, which took 13% off one capacity.

**Heaps that overlap never overload the ground without a warning.** That goes by each day's heaps too. Their joint load is judged at each square's middle, and all along each patch's edge as that's drawn, in strips of 10 cm. A warning gives the load where they're furthest over the limit.
- Proved: if they're too heavy at a square's middle on any day, a warning names them all, from that day or earlier. So it is on each strip, for the heaps that have a gap warning, at the depths that were found there. Each warning gives the load and the limit at one of those places that's overloaded on its day.
- Only tested: where each strip lies, finding a heap's depth on it, that heaps which share one have a gap warning, and that the load given is the worst. Against the slow model, wherever an edge is overloaded, a warning has at least that load.
- **How early a warning can come:** each heap counts at its deepest on a strip, which can add its fall in 10 cm, or 0.2 t/m² for each heap of ore.
- **What can still be missed:** nothing along a patch's edge, since the strips leave no gaps. Everywhere else, inside a patch too, only the middles are judged. Between them each heap can be deeper by its fall in 0.7 m, which is 1.4 t/m² of ore, or about twice that against a slanting wall. Two ridges of ore that cross in an X between four middles are 1.4 t/m² heavier there than is judged.

**Each ship is told the least that must go before it.** Its list leaves out every heap whose last day was more than 7 days before the ship's. For each other that would be within the gap at full size, that's the tons, the days late or to spare, and for a late heap the least daily rate, if any collection day comes before the ship. Once that rate is set the pair has no gap warning, and a ton a day less would bring one back. With a lorry load, it's a whole number of loads. If that's over 1,000,000 t, which can't be entered, the ship is told that no rate would do.
- Proved: each ship is listed once, in order. Its list has every other heap that has come by its day, whose last day was at most 7 days before, and whose marks, at full size, are within the gap of its own, and no more. Once the tons that it's told have gone, the marks keep the gap, and with a ton more left they don't. The days are counted to the first morning on which those have gone.
- Proved: an earlier heap is called late if the pair has a warning, and only then. With nothing else changed, the rate that's told or any higher one clears the warning, and no lower one does. If no rate is told, none would clear it.
- **Where it stops:** since marks shrink unevenly, a few tons fewer may sometimes do.
- Only tested: that while the later heap is full, the warning lasts for as many days as the earlier is late.
- Only tested: that 180 ships in four walled bays take under 10 s to open, and to raise a wall. Each takes about 3 s.

**A place that the capacity map calls clear gets no warning once the heap is moved there.**
- Proved: if nothing else in the plan has changed, the heap then holds what the map said, and gets no warning if the map said clear. If the map didn't, it gets one.
- Only tested: that the heap goes to the place that's pressed, that the map is worked out again when the plan changes, and that no two cargoes have the same id, which this rule and the one before it rely on.

**Raising or lowering a limit that a full heap doesn't reach never changes what its position holds.**
- Only tested: for the stacker's height, the ground's load limit and a wall's length.
- **Where it stops:** a wall in plain sight can limit a heap whose toe stops just short of it, since the square beside the wall is kept under its top.

**A wall limits only cargo that can get to it.** Raising or lowering one that no cargo can reach never changes what a position holds. A divider against the back of a wall doesn't limit the heap in front, unless it sticks out there, or cargo runs round the wall's end to it. Where two walls overlap along one line, cargo leans on the taller.
- Only tested: with dividers of any height behind a line of tall walls, at any angle and with a bend. Against the slow model, a heap stops for a wall only where it gets to that wall, within 1.7 m of run from its top.

**The plan never takes a date that wasn't entered.** The browser turns some slips into other dates, such as a 13th month into December, so a date is also refused unless the digits that were pressed spell it. Going back in the field to put a part right begins those digits afresh, and the rest counts as it's shown.
- Only tested, key by key, in Chromium and in US English.

Page tests read the page back, and compare it with figures that were worked out separately. After changing how cargo spreads or is marked, run `stet test --for 10m site/src/rules`, since a fault among walls may show in only one scene of thousands.

## What it assumes

- Two cargoes of one material are still different cargoes.
- Each day's heap is the one that its stock would make if it were tipped at that crest. **That assumes the crew trims it evenly.** A heap that's dug from one side keeps its far toe where it was, and may be nearer a neighbor than the page says.
- Walls stand for the whole plan.
- A heap stops at its first limit, and the rest has no room. A neighbor doesn't limit a heap, but raises a warning.
- Walls are one metre thick, with round ends, and no freeboard can be set. Cargo that comes within about 2 cm of one counts as leaning on it. Their own weight and strength aren't checked.
- A wall whose last square touches another wall's, if only at a corner, is joined to it, and no cargo slips between them. That shuts a slit of up to 0.9 m. The joint is as high as the lower wall, and is drawn so, in 3D and in plan. A crest tips nothing into a crack between walls that has no square's middle within about 1.5 m.
- A smaller quay, or an opened file, brings in any heap or wall that it would leave outside, each by itself. A message names them and offers Undo. It stays until it's dismissed, its moves are undone, or anything but the quay's size changes. Until then it names all that each size has moved, and its Undo brings back the plan from before the first of those moves. Once it has gone, the next one starts afresh. That one size's list has just what it moved is proved, and so is that weak ground stays where it is. The message itself is only tested.
- Tons are metric. The quay can be up to 400 by 200 m, a cargo up to 1,000,000 t, and the gap from 1 to 30 m.

## The code

In site/src, rules/ has the model and its claims, with no vars or views, and rules/proofs/ has their longer proofs. picture/ projects and paints it, state/ has what changes as it's used, and views/ has the markup.

It uses Stet's look, data table, undo, tabs, menu, dialog, toasts, shortcuts, uploads and icons. It leaves extra/zoomable, since dragging the picture has to move heaps and not pan, and extra/panes, since the page scrolls and doesn't fill the window. It has no tooltips, since its hints are written out, where a finger can reach them too.
