import ./geometry { Area }

// A value for each square of an area.
pub type Grid<T> { pub readonly area: Area, cells: List<T> }
  claim @cells.size == (@area.right - @area.left + 1) * (@area.bottom - @area.top + 1)

pub fn Grid.filled<T: Copy>(area: Area, value: T) -> Grid<T> {
  claim result.area == area
  claim every x: Int {
    every y: Int {
      if result.has(x, y) { identical(result.cell(x, y), value) }
    }
  }

  count = (area.right - area.left + 1) * (area.bottom - area.top + 1)
  Grid { area, cells: List.filled(count, value) }
}

pub fn Grid.has(self, x: Int, y: Int) -> Bool {
  @area.left <= x <= @area.right and @area.top <= y <= @area.bottom
}

pub fn Grid.at<T: Copy>(self, x: Int, y: Int) -> T {
  claim @has(x, y) and identical(result, @cell(x, y))

  @cells[@index(x, y)]
}

pub fn Grid.set(edit self, x: Int, y: Int, take value: T) {
  claim @area == old @area and @has(x, y) and identical(@cell(x, y), old value)

  // No two squares share a cell.
  claim every column: Int {
    every row: Int {
      if @has(column, row) and (column != x or row != y) {
        identical(@cell(column, row), old @cell(column, row))
      }
    }
  }

  @cells[@index(x, y)] = value
}

pub spec fn Grid.cell(self, x: Int, y: Int) -> T {
  require @has(x, y)

  @cells[(y - @area.top) * (@area.right - @area.left + 1) + x - @area.left]
}

fn Grid.index(self, x: Int, y: Int) -> Int {
  require @has(x, y)

  (y - @area.top) * (@area.right - @area.left + 1) + x - @area.left
}
