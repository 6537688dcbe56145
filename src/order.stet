// Decides the order of the cells. The planner only proposes one, and it's checked here.
import ./links { Link, Summary, file_order, find_links, honors }
import ./meaning { happens, is_required }
import ./plan

// Whether `order` lists each of `count` cells exactly once.
fn has_each_once(order: [Size], count: Size) -> Bool { order.sorted() == file_order(count) }

pub fn choose_order(cells: [Summary], given: Set<Text>) -> List<Size> {
  claim is_permutation(result, file_order(cells.size))
  claim every link: Link {
    if is_required(cells, given, link) { happens(cells, result, link) }
  }

  claim if every link: Link {
    if is_required(cells, given, link) { happens(cells, file_order(cells.size), link) }
  } {
    result == file_order(cells.size)
  }

  links = find_links(cells, given)
  unchanged = file_order(cells.size)
  if honors(cells, unchanged, links) { return unchanged }

  order = plan.propose(cells, links)
  if not has_each_once(order, cells.size) or not honors(cells, order, links) {
    panic("the planner proposed a wrong order")
  }

  order
}
