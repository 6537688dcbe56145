// Orders cells so that some come before others, and moves few of them to do it.
import ./meaning { place }

// Says that the cell `above` has to come before the cell `below`.
pub data Edge { above: Size, below: Size }

// Where each cell is in `order`, which has each of them once.
pub fn places_in(order: [Size]) -> List<Size> {
  claim result.size == order.size
    and every cell in 0..order.size { result[cell] == place(order, Size(cell)) }

  var places = List.filled(order.size, Size(order.size))
  for at, cell in reverse order {
    invariant every other in 0..order.size {
      places[other] == if order[at..].find(Size(other)) is some(k) { at + k } else { order.size }
    }

    places[cell] = at
  }

  places
}

// Returns a longest rising subsequence.
pub fn longest_rise(numbers: [Size]) -> List<Size> {
  var lowest_ends = List<Size>()  // The lowest that ends a rising subsequence of each length.
  var lengths = List<Int>()       // The length of the longest one that each number ends.
  for number in numbers {
    at = lowest_ends.partition_point(end => end < number)
    if at == lowest_ends.size { lowest_ends.push(number) } else { lowest_ends[at] = number }
    lengths.push(at + 1)
  }

  var rise = List<Size>()
  for at, number in reverse numbers {
    if lengths[at] == lowest_ends.size - rise.size { rise.push(number) }
  }

  rise.reversed()
}

// The least number of cells that have to be dragged elsewhere to turn the file's order into
// `order`.
pub fn count_moves(order: [Size]) -> Int { order.size - longest_rise(order).size }

// Sorts the cells topologically. Of those that could come next, it takes the one that
// `is_preferred`.
fn sort(count: Size, edges: [Edge], is_preferred: fn(Size, Size) -> Bool) -> List<Size> {
  var followers = List.filled(count, List<Size>()), waits = List.filled(count, 0)
  for edge in edges {
    followers[edge.above].push(edge.below)
    waits[edge.below] += 1
  }

  var ready = Heap<Size>(), order = List<Size>()
  for cell in 0..count {
    if waits[cell] == 0 { ready.push(cell, is_preferred) }
  }

  while ready.pop(is_preferred) is some(cell) {
    order.push(cell)
    for follower in followers[cell] {
      waits[follower] -= 1
      if waits[follower] == 0 { ready.push(follower, is_preferred) }
    }
  }

  if order.size != count { panic("the edges form a cycle") }
  order
}

// Returns an order that follows the edges, which mustn't form a cycle.
//
// An edge that points up the file can be mended by pulling its source up or by pushing its target
// down, and either may drag other cells along. So this tries both, and for each stretch of the
// notebook it keeps the one that moves fewer cells.
pub fn arrange(count: Size, edges: [Edge]) -> List<Size> {
  pushed = sort(count, edges, (a, b) => a < b)
  flipped = edges.map(edge => Edge { above: edge.below, below: edge.above })
  pulled = sort(count, flipped, (a, b) => a > b).reversed()

  var order = List<Size>(), highest = 0
  for at in 0..count {
    // A stretch ends where both orders have placed exactly the file's first cells.
    highest = max(highest, max(pushed[at], pulled[at]))
    if highest > at { continue }

    up = pulled[order.size..at + 1]
    down = pushed[order.size..at + 1]
    order.extend(if count_moves(down) < count_moves(up) { down } else { up })
  }

  order
}

// Follows the edges, and moves few of the cells from where `start` has them.
pub fn arrange_near(start: [Size], edges: [Edge]) -> List<Size> {
  places = places_in(start)
  by_place = edges.map(edge => Edge { above: places[edge.above], below: places[edge.below] })
  arrange(start.size, by_place).map(at => start[at])
}
