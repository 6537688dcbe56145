// The counters say nothing about a read whose cell never ran, or whose source was run again later.
// But if it has a definition above it in the file, it's better to keep that there. Such a read,
// with the nearest definition as its source, is a hint. A read with its rerun cell as its source is
// won back in the same way, before any hint.
import ./arrange { Edge, places_in }
import ./links { Link, Summary, edge_of, find_nearest }
import ./meaning {
  follows, is_allowed, is_hint, is_outweighed, is_required, is_ruled_out, keeps, keeps_ties,
}
import ./plan
import ./search { find_order }

// `unsettled` has the hints and the reruns for which the search gave up.
pub data Choice { order: List<Size>, unsettled: List<Link> = [] }

pub fn find_hints(cells: [Summary], links: [Link]) -> List<Link> {
  claim every given: Set<Text> {
    if every link: Link { links.has(link) == is_required(cells, given, link) } {
      every hint: Link { result.has(hint) == is_hint(cells, given, hint) }
    }
  }

  linked = Set.of(links.map(link => (link.reader, link.name)))
  find_nearest(cells).filter(link => not linked.has((link.reader, link.name)))
}

// The edges of the hints that `order` keeps.
pub fn kept_in(order: [Size], hints: [Link]) -> Set<Edge> {
  claim every hint in hints {
    if edge_of(hint) is some(edge) { result.has(edge) == keeps(order, hint) }
  }

  claim every edge in result {
    any hint in hints { edge_of(hint) == edge }
  }

  places = places_in(order)
  Set.of(hints.filter_map(edge_of).filter(edge => places[edge.above] < places[edge.below]))
}

// Whether every order that honors the links and the ties and keeps `hint` drops a hint that
// `order` keeps.
pub spec fn is_blocked(
  cells: [Summary],
  links: [Link],
  hints: [Link],
  order: [Size],
  hint: Link,
) -> Bool {
  every other: List<Size> {
    if is_allowed(cells, links, other) and keeps_ties(cells, other) and keeps(other, hint) {
      any rival in hints { keeps(order, rival) and not keeps(other, rival) }
    }
  }
}

// Takes an order that honors the links. From the top of the file down, it wins back each hint that
// the order drops, if any order can keep it along with those that are kept by then.
fn win_back(
  cells: [Summary],
  links: [Link],
  hints: [Link],
  draft: [Size],
  edit budget: Int,
) -> Choice {
  claim every hint in hints {
    if keeps(draft, hint) { keeps(result.order, hint) }
  }

  claim every hint in hints {
    keeps(result.order, hint)
      or result.unsettled.has(hint)
      or is_blocked(cells, links, hints, result.order, hint)
  }

  if hints.is_empty() { return Choice { order: draft } }

  fixed = plan.fixed_edges(cells, links)
  prove every other: List<Size> {
    if is_allowed(cells, links, other) and keeps_ties(cells, other) {
      every edge in fixed { follows(other, edge) }
    }
  } by {
    if is_allowed(cells, links, other) { meaning.sources_are_above(cells, links, other) }
  }

  var order = copy draft, kept = kept_in(draft, hints), unsettled = List<Link>()
  for at, hint in hints {
    invariant every each in hints {
      if edge_of(each) is some(edge) { kept.has(edge) == keeps(order, each) }
    }

    invariant every edge in kept {
      any each in hints { edge_of(each) == edge }
    }

    invariant every done in hints[..at] {
      keeps(order, done) or unsettled.has(done) or is_blocked(cells, links, hints, order, done)
    }

    edge = edge_of(hint) else continue
    if kept.has(edge) { continue }
    if budget < 0 {
      unsettled.push(hint)
      continue
    }

    match find_order(cells, links, order, copy fixed + kept.keys(), edge, edit budget) {
      :found(found) => {
        order = plan.tidy(cells, links, kept.keys() + [edge], found)
        now_kept = kept_in(order, hints)
        if not now_kept.has_all(kept) or not now_kept.has(edge) {
          panic("the search proposed a wrong order")
        }

        kept = now_kept
      }
      :impossible(_) => {
        prove is_blocked(cells, links, hints, order, hint)
      }
      :gave_up => unsettled.push(hint)
    }
  }

  Choice { order, unsettled }
}

// Wins back the reruns, at the cost of any hint, and then the hints, at the cost of no rerun.
pub fn win_back_all(
  cells: [Summary],
  links: [Link],
  reruns: [Link],
  hints: [Link],
  draft: [Size],
  search_limit: Int,
) -> Choice {
  claim every rerun in reruns {
    keeps(result.order, rerun)
      or result.unsettled.has(rerun)
      or is_blocked(cells, links, reruns, result.order, rerun)
  }

  claim every hint in hints {
    keeps(result.order, hint)
      or result.unsettled.has(hint)
      or is_blocked(cells, links, reruns + hints, result.order, hint)
  }

  var budget = search_limit
  first = win_back(cells, links, reruns, draft, edit budget)
  (kept, tried) = (kept_in(first.order, reruns), Set.of(reruns))
  wanted = reruns.filter(rerun => edge_of(rerun) is some(edge) and kept.has(edge))
    + hints.filter(hint => not tried.has(hint))
  second = win_back(cells, links, wanted, first.order, edit budget)
  prove every rerun in reruns {
    if keeps(first.order, rerun) { wanted.has(rerun) and keeps(second.order, rerun) }
  }

  prove every hint: Link {
    if is_blocked(cells, links, wanted, second.order, hint) {
      is_blocked(cells, links, reruns + hints, second.order, hint)
    }
  }

  Choice { order: second.order, unsettled: first.unsettled + second.unsettled }
}

pub proof fn stays_blocked(
  cells: [Summary],
  links: [Link],
  rivals: [Link],
  order: [Size],
  more: [Link],
  later: [Size],
  hint: Link,
) {
  require every rival in rivals {
    if keeps(order, rival) { more.has(rival) and keeps(later, rival) }
  }

  claim if is_blocked(cells, links, rivals, order, hint) {
    is_blocked(cells, links, more, later, hint)
  }
}

pub proof fn blocked_is_outweighed(
  cells: [Summary],
  given: Set<Text>,
  links: [Link],
  reruns: [Link],
  hints: [Link],
  order: [Size],
  hint: Link,
) {
  require every link in links { is_required(cells, given, link) }
  require every rival in hints { is_hint(cells, given, rival) }
  claim if is_blocked(cells, links, reruns, order, hint) {
    is_ruled_out(cells, given, reruns, order, hint)
  }

  claim if is_blocked(cells, links, reruns + hints, order, hint) {
    is_outweighed(cells, given, reruns, order, hint)
  }
}
