// The counters say nothing about a read whose cell never ran, or whose source was run again later.
// But if it has a definition above it in the file, it's better to keep that there. Such a read,
// with the nearest definition as its source, is a hint.
import ./arrange { Edge, places_in }
import ./links { Link, Summary, edge_of, file_order, replay }
import ./plan
import ./search { find_order }

// `unsettled` has the hints for which the search gave up.
pub data Choice { order: List<Size>, unsettled: List<Link> = [] }

pub fn find_hints(cells: [Summary], links: [Link]) -> List<Link> {
  linked = Set.of(links.map(link => (link.reader, link.name)))
  replay(cells, file_order(cells.size))
    .keys()
    .filter(link => link.source is not none and not linked.has((link.reader, link.name)))
}

// The edges of the hints that `order` keeps.
fn kept_in(order: [Size], hints: [Link]) -> Set<Edge> {
  places = places_in(order)
  Set.of(hints.filter_map(edge_of).filter(edge => places[edge.above] < places[edge.below]))
}

// Takes an order that honors the links. From the top of the file down, it wins back each hint that
// the order drops, if any order can keep it along with those that are kept by then.
pub fn win_back(
  cells: [Summary],
  links: [Link],
  hints: [Link],
  draft: [Size],
  search_limit: Int,
) -> Choice {
  supplies = links.filter_map(edge_of)
  var order = copy draft, kept = kept_in(draft, hints), unsettled = List<Link>()
  var budget = search_limit
  for hint in hints {
    edge = edge_of(hint) else continue
    if kept.has(edge) { continue }
    if budget < 0 {
      unsettled.push(hint)
      continue
    }

    match find_order(cells, links, order, copy supplies + kept.keys(), edge, edit budget) {
      :found(found) => {
        order = plan.tidy(cells, links, kept.keys() + [edge], found)
        now_kept = kept_in(order, hints)
        if not now_kept.has_all(kept) or not now_kept.has(edge) {
          panic("the search proposed a wrong order")
        }

        kept = now_kept
      }
      :impossible(_) => {}
      :gave_up => unsettled.push(hint)
    }
  }

  Choice { order, unsettled }
}
