import ./geometry { Area }

// A value for each square of an area.
pub type Grid<T> { pub readonly area: Area, cells: List<T> }

pub fn Grid.filled<T: Copy>(area: Area, value: T) -> Grid<T> {
  count = (area.right - area.left + 1) * (area.bottom - area.top + 1)
  Grid { area, cells: List.filled(count, value) }
}

pub fn Grid.has(self, x: Int, y: Int) -> Bool {
  @area.left <= x <= @area.right and @area.top <= y <= @area.bottom
}

pub fn Grid.at<T: Copy>(self, x: Int, y: Int) -> T { @cells[@index(x, y)] }

pub fn Grid.set(edit self, x: Int, y: Int, take value: T) { @cells[@index(x, y)] = value }

fn Grid.index(self, x: Int, y: Int) -> Int {
  require @has(x, y)

  (y - @area.top) * (@area.right - @area.left + 1) + x - @area.left
}
