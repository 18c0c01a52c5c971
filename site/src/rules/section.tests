import ./cargo { Cargo }
import ./geometry { Span }
import ./samples { cone, walled }
import ./yard { Patch, Yard }

test "the slice runs from the peak to the wall that limits the heap" {
  (line, is_along_quay) = each((Span(103, 20, 103, 60), true), (Span(80, 43, 120, 43), false))
  yard = walled([line], height: 2.0)
  section = through(Stockpile(yard, cone(100, 40, tons: 1))) else panic("it has ground under it")
  expect section.is_along_quay == is_along_quay and section.pinch_at == 8
  expect section.samples.map(it => it.when_full / 1000) == [0, 0, 0, 1, 2, 3, 4, 3, 2, 0, 0]
  expect section.samples.map(it => it.heap / 1000) == [0, 0, 0, 0, 0, 0, 1, 0, 0, 0, 0]
  expect section.samples.map(it => it.wall / 1000) == [0, 0, 0, 0, 0, 0, 0, 0, 0, 2, 0]
  expect section.samples[7..].map(it => it.ceiling / 1000) == [14, 2, 2, 2]
}

test "a slice along a ridge that ends on a wall has nothing behind the wall" {
  yard = walled([Span(90, 40, 110, 40)])
  ridge = Stockpile(yard, Cargo { ..cone(0, 0), crest: Span(100, 30, 100, 40) })
  section = through(ridge) else panic("it has ground under it")
  expect section.samples[section.pinch_at..].map(it => (it.when_full, it.wall))
    == [(4000, 0), (0, 4000), (0, 0)]
}

test "there's a slice through a crest that's stopped before it covers a square" {
  yard = Yard { patches: [Patch { id: 1, diagonal: Span(105, 41, 105, 41), limit: 0.0 }] }
  ridge = Stockpile(yard, Cargo { ..cone(0, 0), crest: Span(100, 40, 110, 41) })
  section = through(ridge) else panic("it has ground under it")
  expect ridge.capacity == 0
  expect section.samples.map(it => it.ceiling) == [14_000, 14_000, 0, 14_000, 14_000]
}
