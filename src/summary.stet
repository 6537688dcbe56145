// Sums up what one cell reads and sets, whether itself or through functions.
import ./definitions { Held }
import ./effects { Access, Use }
import ./expressions { is_dotted }
import ./functions { Spots, find_uses, is_used, is_within }
import ./usage { Usage }

// All that matters about a cell for its place in the order. effects.stet's `Value` says what it
// means for a name to be filled, unfilled or removed.
pub data Summary {
  counter: Size?,
  reads: Set<Text>,
  writes: List<Text>,
  unsure: Set<Text> = Set(),           // The names in `writes` that it only may set.
  unfilled_writes: Set<Text> = Set(),  // The names in `writes` that it can't leave a value in.
  filled_reads: Set<Text> = Set(),     // The names in `reads` that it may have filled by then.
  removed_reads: Set<Text> = Set(),    // The names that it gets once it has surely removed them.
}

// Whether the code uses the name in any way before it has surely set it.
spec fn is_read(used: Usage, held: Held, name: Text) -> Bool {
  any access: Access { is_used(used.steps, held, Use { name, access }, :unsure) }
}

// Whether it gets the name where it can't have given it a value.
pub spec fn gets_unfilled(used: Usage, held: Held, name: Text) -> Bool {
  is_used(used.steps, held, Use { name, access: :get }, :unfilled)
}

// Whether it gets the name after it has surely removed its value.
pub spec fn gets_removed(used: Usage, held: Held, name: Text) -> Bool {
  is_used(used.steps, held, Use { name, access: :get }, :removed)
}

// Whether it may set the name, but can't leave a value in it.
pub spec fn leaves_unfilled(used: Usage, name: Text) -> Bool {
  used.effects.get(name)?.value is some(:removed | :kept)
}

// Whether it may set the name, or reads a function that changes it.
pub spec fn is_written(used: Usage, held: Held, name: Text) -> Bool {
  used.effects.has(name) or is_used(used.steps, held, Use { name, access: :change }, :anywhere)
}

// Whether the summary has the counter, and all that the code reads and sets, whether itself or
// through the functions that variables hold for it.
pub spec fn sums_up(summary: Summary, counter: Size?, used: Usage, held: Held) -> Bool {
  opaque
  summary.counter == counter and every name: Text {
    summary.reads.has(name) == is_read(used, held, name)
      and summary.filled_reads.has(name)
        == (is_read(used, held, name) and not gets_unfilled(used, held, name))
      and summary.writes.has(name) == is_written(used, held, name)
      and summary.unsure.has(name)
        == (is_written(used, held, name) and used.effects.get(name)?.sets is not some(:surely))
      and summary.unfilled_writes.has(name) == leaves_unfilled(used, name)
      and summary.removed_reads.has(name) == gets_removed(used, held, name)
  }
}

// The names that are used where they aren't surely set.
fn names_taken(uses: Map<Use, Spots>) -> List<Text> {
  claim every name: Text {
    result.has(name) == any access: Access { is_within(uses, Use { name, access }, :unsure) }
  }

  uses.keys().filter(use => uses[use].is_unsure).map(use => copy use.name)
}

fn names_changed(uses: Map<Use, Spots>) -> List<Text> {
  claim every name: Text {
    result.has(name) == is_within(uses, Use { name, access: :change }, :anywhere)
  }

  uses.keys().filter(use => use.access is :change).map(use => copy use.name)
}

fn names_removed(uses: Map<Use, Spots>) -> List<Text> {
  claim every name: Text { result.has(name) == is_within(uses, Use { name }, :removed) }

  uses.filter_map((use, spots) => if use.access is :get and spots.is_removed {
    copy use.name
  } else {
    none
  })
}

fn names_unfilled(used: Usage) -> Set<Text> {
  claim every name: Text { result.has(name) == leaves_unfilled(used, name) }

  Set.of(used.effects.keys().filter(name => used.effects[name].value is not :filled))
}

pub fn summarize(counter: Size?, used: Usage, held: Held) -> Summary {
  claim sums_up(result, counter, used, held)
  claim every name: Text {
    if gets_unfilled(used, held, name) { result.reads.has(name) }
  }

  uses = find_uses(used.steps, held)
  names = names_taken(uses)
  changed = names_changed(uses)
  prove every name: Text { names.has(name) == is_read(used, held, name) }
  prove every name: Text {
    (uses.get(Use { name })?.is_unfilled is some(true)) == gets_unfilled(used, held, name)
  } by {
    prove is_within(uses, Use { name }, :unfilled) == gets_unfilled(used, held, name)
  }

  prove every name: Text {
    if gets_unfilled(used, held, name) { names.has(name) }
  } by {
    prove if gets_unfilled(used, held, name) { is_within(uses, Use { name }, :unsure) }
  }

  prove every name: Text {
    (used.effects.has(name) or changed.has(name)) == is_written(used, held, name)
  }

  writes = used.effects.keys() + changed.filter(name => not used.effects.has(name))
  summary = Summary {
    counter,
    reads: Set.of(names.sorted_by(name => is_dotted(name))),  // Variables are reported first.
    writes,
    unsure: Set.of(writes.filter(name => used.effects.get(name)?.sets is not some(:surely))),
    filled_reads: Set.of(
      names.filter(name => uses.get(Use { name })?.is_unfilled is not some(true))
    ),
    unfilled_writes: names_unfilled(used),
    removed_reads: Set.of(names_removed(uses)),
  }

  prove every name: Text { summary.reads.has(name) == is_read(used, held, name) }
  prove every name: Text { summary.writes.has(name) == is_written(used, held, name) }
  prove every name: Text {
    summary.removed_reads.has(name) == gets_removed(used, held, name)
  }

  prove every name: Text {
    summary.unfilled_writes.has(name) == leaves_unfilled(used, name)
  }

  prove every name: Text {
    summary.filled_reads.has(name)
      == (is_read(used, held, name) and not gets_unfilled(used, held, name))
  }

  prove every name: Text {
    summary.unsure.has(name)
      == (is_written(used, held, name) and used.effects.get(name)?.sets is not some(:surely))
  }

  summary
}
