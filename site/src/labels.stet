// Finds room on the picture for labels, however many belong to one cell.
import ../../share/sky { Cell }
import ./sky_chart { Point, cell_size, x_of, y_of }

const half = cell_size / 2

// The places around a cell, with the best first. They're on the lines between cells, so that no
// label covers a spot. There are enough for every pin and letter in one corner of the grid.
const offsets: List<Point> = offsets_within(8)

fn offsets_within(reach: Int) -> List<Point> {
  var all = List<Point>()
  for y in -reach..=reach {
    for x in -reach..=reach {
      if x % 2 != 0 or y % 2 != 0 { all.push(Point { x: x * half, y: y * half }) }
    }
  }

  // A corner comes before a side, since it leaves more room to see which cell is meant.
  all.sorted_by(it => (it.x.abs() != half or it.y.abs() != half, it.x * it.x + it.y * it.y))
}

// A place for each cell's label, inside the grid and clear of the others and of those `taken`.
pub fn spread(cells: [Cell], radius: Int, take taken: List<Point>) -> List<Point> {
  // Every cell gets a near place before any gets a second.
  order = List.filled_by(cells.size, i => i).sorted_by(i => cells[..i].count(it => it == cells[i]))
  var places = List.filled(cells.size, Point { x: 0, y: 0 })
  for i in order {
    places[i] = free_place(cells[i], radius, taken)
    taken.push(places[i])
  }

  places
}

fn free_place(cell: Cell, radius: Int, taken: [Point]) -> Point {
  for offset in offsets {
    place = Point { x: x_of(cell) + offset.x, y: y_of(cell) + offset.y }
    is_inside = max(place.x.abs(), place.y.abs()) <= radius * cell_size + half
    if is_inside and taken.all(other => are_apart(place, other)) { return place }
  }

  panic("there's room for every label")
}

fn are_apart(a: Point, b: Point) -> Bool { max((a.x - b.x).abs(), (a.y - b.y).abs()) >= half }

test "labels stay in the grid, apart, and off the spots, even if all are for one cell" (
  scattered: [(u8, u8); 36],
  is_crowded: Bool,
) {
  cells = scattered.map(((x, y)) => {
    if is_crowded { Cell { x: 3, y: -3 } } else { Cell { x: Int(x % 7) - 3, y: Int(y % 7) - 3 } }
  })

  places = spread(cells, 3, [])
  expect Set.of(places.map(it => (it.x, it.y))).size == 36
  expect places.all(it => it.x.abs() <= 140 and it.y.abs() <= 140)
  expect places.all(it => it.x % 20 == 0 and it.y % 20 == 0 and (it.x % 40, it.y % 40) != (0, 0))
}
