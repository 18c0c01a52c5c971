// Stacks up a day's heaps on the strips along the patches' edges.
part of overloads

fn beginning_at_strips(day: Int, lots: [Frozen<Lot>], yard: Yard) -> List<Overload> {
  claim are_real(result, :strip, lots, yard)
  claim reports_every_probe(result, :strip, day, lots, yard)

  if yard.patches.is_empty() { return [] }
  peaks = lots.map(lot => if lot.heap.stock_on(day) > 0 { lot.heap.on(day).peak } else { 0 })
  edges = yard.patches.flat_map(edges_of)
  var found = List<Overload>()
  for at, edge in edges {
    invariant are_real(found, :strip, lots, yard)
    invariant every done in edges[..at] { reports_one_edge(found, done, day, lots, yard) }

    found.append(beginning_at_edge(edge, day, lots, peaks, yard))
  }

  prove every strip: Strip {
    if is_judged(:strip(strip), yard.patches) { reports(found, day, :strip(strip), lots, yard) }
  } by {
    prove edges.has(strip.edge) and strip == Strip { edge: strip.edge, number: strip.number }
    prove reports_one_edge(found, strip.edge, day, lots, yard)
  }

  found
}

// `peaks` has each lot's on that day.
fn beginning_at_edge(
  edge: Edge,
  day: Int,
  lots: [Frozen<Lot>],
  peaks: [Int],
  yard: Yard,
) -> List<Overload> {
  proved require are_peaks_on(day, peaks, lots)
  claim are_real(result, :strip, lots, yard) and reports_one_edge(result, edge, day, lots, yard)

  // Finding the way to each strip is slow, and most squares plainly bear all that could be there.
  if most_load_at(edge, day, lots, peaks) <= yard.bearing(edge.spot) { return [] }
  var found = List<Overload>()
  for number in 0..strips_a_metre {
    if beginning_at_strip(Strip { edge, number }, day, lots, peaks, yard) is some(overload) {
      found.push(overload)
    }
  }

  found
}

fn most_load_at(edge: Edge, day: Int, lots: [Frozen<Lot>], peaks: [Int]) -> Int {
  proved require are_peaks_on(day, peaks, lots)
  claim is_most_at(edge, result, day, lots)

  var load = 0
  for at, lot in lots {
    invariant is_most_at(edge, load, day, lots[..at])

    if peaks[at] == 0 { continue }
    load += max(0, peaks[at] - lot.heap.position.least_drop(edge.spot)) * lot.heap.cargo.density
  }

  load
}

fn beginning_at_strip(
  strip: Strip,
  day: Int,
  lots: [Frozen<Lot>],
  peaks: [Int],
  yard: Yard,
) -> Overload? {
  proved require are_peaks_on(day, peaks, lots)
  spec probe = Probe.strip(strip)
  claim match result {
    some(overload) =>
      is_real(overload, lots, yard) and overload.day == day and overload.probe == probe
    none => not begins_at(probe, day, lots, yard)
  }

  var found: Stack? = none
  for at, lot in lots {
    invariant is_stack_of(found, lots[..at], day, probe)

    spec before = found
    (position, peak) = (lot.heap.position, peaks[at])
    if peak > 0
        and peak > position.least_drop(strip.edge.spot)
        and position.drop_at(strip) is some(drop)
        and drop < peak {
      var stack = found else Stack {}
      stack.add(lot.heap.cargo, peak - drop)
      found = stack
    }

    proof one_more_lot(before, found, lots, at, day, probe)
  }

  prove is_stack_of(found, lots, day, probe)
  prove every lot in lying_at(lots, day, probe) { lot.heap.cargo.arrives <= day }
  (try found).overload(day, :strip(strip), yard)
}
