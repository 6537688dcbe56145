// Wins back the wishes that a draft drops. A wish is a read with no link, and a cell that had
// better be above it, as its source. There are three kinds, and the first outranks the second:
// - A rerun is a read with its rerun cell.
// - A hint is a read with the nearest definition above it in the file. The counters say nothing
//   about a read whose cell never ran, or whose source was run again later.
// - A gain is a never-run cell's read with a definition that only a new order put above it. The
//   drafts try to keep those, but they aren't won back.
import ./arrange { Edge, places_in }
import ./choice { Choice }
import ./links { Link, edge_of, find_nearest }
import ./meaning {
  follows, is_allowed, is_hint, is_outweighed, is_required, is_ruled_out, keeps, keeps_ties,
}
import ./plan
import ./search { find_order }
import ./summary { Summary }

pub fn find_hints(cells: [Summary], links: [Link]) -> List<Link> {
  claim every given: Set<Text> {
    if every link: Link { links.has(link) == is_required(cells, given, link) } {
      every hint: Link { result.has(hint) == is_hint(cells, given, hint) }
    }
  }

  linked = Set.of(links.map(link => (link.reader, link.name)))
  find_nearest(cells).filter(link => not linked.has((link.reader, link.name)))
}

// The edges of the wishes that `order` keeps.
pub fn kept_in(order: [Size], wishes: [Link]) -> Set<Edge> {
  claim every wish in wishes {
    if edge_of(wish) is some(edge) { result.has(edge) == keeps(order, wish) }
  }

  claim every edge in result {
    any wish in wishes { edge_of(wish) == edge }
  }

  places = places_in(order)
  Set.of(wishes.filter_map(edge_of).filter(edge => places[edge.above] < places[edge.below]))
}

// Whether every order that honors the links and the ties and keeps `wish` drops a wish that
// `order` keeps.
pub spec fn is_blocked(
  cells: [Summary],
  links: [Link],
  wishes: [Link],
  order: [Size],
  wish: Link,
) -> Bool {
  every other: List<Size> {
    if is_allowed(cells, links, other) and keeps_ties(cells, other) and keeps(other, wish) {
      any rival in wishes { keeps(order, rival) and not keeps(other, rival) }
    }
  }
}

// Takes an order that honors the links. From the top of the file down, it wins back each wish that
// the order drops, if any order can keep it along with those that are kept by then.
fn win_back(
  cells: [Summary],
  links: [Link],
  wishes: [Link],
  draft: [Size],
  edit budget: Int,
) -> Choice {
  claim every wish in wishes {
    if keeps(draft, wish) { keeps(result.order, wish) }
  }

  claim every wish in wishes {
    keeps(result.order, wish)
      or result.given_up.has(wish)
      or is_blocked(cells, links, wishes, result.order, wish)
  }

  if wishes.is_empty() { return Choice { order: draft } }

  fixed = plan.fixed_edges(cells, links)
  prove every other: List<Size> {
    if is_allowed(cells, links, other) and keeps_ties(cells, other) {
      every edge in fixed { follows(other, edge) }
    }
  } by {
    if is_allowed(cells, links, other) { meaning.sources_are_above(cells, links, other) }
  }

  var order = copy draft, kept = kept_in(draft, wishes), given_up = List<Link>()
  for at, wish in wishes {
    invariant every each in wishes {
      if edge_of(each) is some(edge) { kept.has(edge) == keeps(order, each) }
    }

    invariant every edge in kept {
      any each in wishes { edge_of(each) == edge }
    }

    invariant every done in wishes[..at] {
      keeps(order, done) or given_up.has(done) or is_blocked(cells, links, wishes, order, done)
    }

    edge = edge_of(wish) else continue
    if kept.has(edge) { continue }
    if budget < 0 {
      given_up.push(wish)
      continue
    }

    match find_order(cells, links, order, copy fixed + kept.keys(), edge, edit budget) {
      :found(found) => {
        order = plan.tidy(cells, links, kept.keys() + [edge], found)
        now_kept = kept_in(order, wishes)
        if not now_kept.has_all(kept) or not now_kept.has(edge) {
          panic("the search proposed a wrong order")
        }

        kept = now_kept
      }
      :impossible(_) => {
        prove is_blocked(cells, links, wishes, order, wish)
      }
      :gave_up => given_up.push(wish)
    }
  }

  Choice { order, given_up }
}

// Wins back the reruns, at the cost of any hint, and then the hints, at the cost of no rerun.
pub fn win_back_all(
  cells: [Summary],
  links: [Link],
  reruns: [Link],
  hints: [Link],
  draft: [Size],
  search_limit: Int,
) -> Choice {
  claim every rerun in reruns {
    keeps(result.order, rerun)
      or result.given_up.has(rerun)
      or is_blocked(cells, links, reruns, result.order, rerun)
  }

  claim every hint in hints {
    keeps(result.order, hint)
      or result.given_up.has(hint)
      or is_blocked(cells, links, reruns + hints, result.order, hint)
  }

  var budget = search_limit
  first = win_back(cells, links, reruns, draft, edit budget)
  (kept, tried) = (kept_in(first.order, reruns), Set.of(reruns))
  wishes = reruns.filter(rerun => edge_of(rerun) is some(edge) and kept.has(edge))
    + hints.filter(hint => not tried.has(hint))
  second = win_back(cells, links, wishes, first.order, edit budget)
  prove every rerun in reruns {
    if keeps(first.order, rerun) { wishes.has(rerun) and keeps(second.order, rerun) }
  }

  prove every wish: Link {
    if is_blocked(cells, links, wishes, second.order, wish) {
      is_blocked(cells, links, reruns + hints, second.order, wish)
    }
  }

  Choice { order: second.order, given_up: first.given_up + second.given_up }
}

pub proof fn stays_blocked(
  cells: [Summary],
  links: [Link],
  rivals: [Link],
  order: [Size],
  more: [Link],
  later: [Size],
  wish: Link,
) {
  require every rival in rivals {
    if keeps(order, rival) { more.has(rival) and keeps(later, rival) }
  }

  claim if is_blocked(cells, links, rivals, order, wish) {
    is_blocked(cells, links, more, later, wish)
  }
}

pub proof fn blocked_is_outweighed(
  cells: [Summary],
  given: Set<Text>,
  links: [Link],
  reruns: [Link],
  hints: [Link],
  order: [Size],
  wish: Link,
) {
  require every link in links { is_required(cells, given, link) }
  require every rival in hints { is_hint(cells, given, rival) }
  claim if is_blocked(cells, links, reruns, order, wish) {
    is_ruled_out(cells, given, reruns, order, wish)
  }

  claim if is_blocked(cells, links, reruns + hints, order, wish) {
    is_outweighed(cells, given, reruns, order, wish)
  }
}
