// Lemmas about the terms in dependencies.stet.

part of sources

// No active row's field escapes a check on its column.
pub proof fn column_misses_no_row<Value: Owned + Copy + Equal>(
  at: Tree<Value>,
  rows: Rows,
  name: Text,
  is_ordered: Bool,
  row: Group,
) {
  require at.rows(rows).has(row), at.is_active(:group(row))

  claim if at.find_field(row, name) is some(field) {
    any entry in column(at, rows, [name], is_ordered) { identical(entry, at.active_value(field)) }
  }

  prove identical(reach(at, rows, [name][..0], is_ordered), active_rows(at, rows, is_ordered))
  prove active_rows(at, rows, is_ordered).has(some(:group(row)))

  if at.find_field(row, name) is some(field) {
    prove follow(at, some(:group(row)), name, is_ordered).has(some(:field(field)))
    prove reach(at, rows, [name], is_ordered).has(some(:field(field)))
  }
}

// A column's names only lead to parts that are in its list.
proof fn reach_stays_inside<Value: Owned + Copy + Equal>(
  at: Tree<Value>,
  rows: Rows,
  names: [Text],
  is_ordered: Bool,
) {
  require at.has(:rows(rows))

  claim every found in reach(at, rows, names, is_ordered) {
    if found is some(part) { at.is_within(part, :rows(rows)) }
  }

  if not names.is_empty() {
    reach_stays_inside(at, rows, names[..names.size - 1], is_ordered)
    prove every from in reach(at, rows, names[..names.size - 1], is_ordered) {
      every found in follow(at, from, names[names.size - 1], is_ordered) {
        if found is some(part) { at.is_within(part, :rows(rows)) }
      }
    } by {
      follow_stays_inside(at, from, names[names.size - 1], is_ordered, :rows(rows))
    }
  }
}

proof fn follow_stays_inside<Value: Owned + Copy + Equal>(
  at: Tree<Value>,
  from: Part?,
  name: Text,
  is_ordered: Bool,
  top: Part,
) {
  require if from is some(part) { at.is_within(part, top) }

  claim every found in follow(at, from, name, is_ordered) {
    if found is some(part) { at.is_within(part, top) }
  }

  if from is some(:group(group)) { tree.children_are_within(at, :group(group), top) }
}

// Each of the next lemmas says that something stays as it was while all that it depends on does.
proof fn rows_stay<Value: Owned + Copy + Equal>(
  earlier: Tree<Value>,
  later: Tree<Value>,
  time: Int,
  rows: Rows,
  is_ordered: Bool,
) {
  require later.follows(earlier), time <= earlier.clock
  require every aspect: Aspect {
    if rows_depend(earlier, rows, is_ordered, aspect) { not later.has_changed(aspect, time) }
  }

  claim identical(active_rows(later, rows, is_ordered), active_rows(earlier, rows, is_ordered))
  claim identical(later.added_rows(rows), earlier.added_rows(rows)) and later.has(:rows(rows))

  tree.layout_changes_show(earlier, later, time)
  prove not later.has_changed(:content(:rows(rows)), time)
  prove if is_ordered { not later.has_changed(:order(rows), time) }
  prove every row in earlier.added_rows(rows) { not later.has_changed(:switch(:group(row)), time) }
  order = if is_ordered { earlier.rows(rows) } else { earlier.added_rows(rows) }
  filter_same(order, row => later.is_active(:group(row)), row => earlier.is_active(:group(row)))
}

proof fn follow_stays<Value: Owned + Copy + Equal>(
  earlier: Tree<Value>,
  later: Tree<Value>,
  time: Int,
  part: Part?,
  name: Text,
  is_ordered: Bool,
) {
  require later.follows(earlier), time <= earlier.clock
  require every aspect: Aspect {
    if follow_depends(earlier, part, name, is_ordered, aspect) {
      not later.has_changed(aspect, time)
    }
  }

  claim identical(follow(later, part, name, is_ordered), follow(earlier, part, name, is_ordered))
  claim every aspect: Aspect {
    follow_depends(later, part, name, is_ordered, aspect)
      == follow_depends(earlier, part, name, is_ordered, aspect)
  }

  if part is some(:group(group)) {
    if earlier.child(group, name) is some(child) {
      prove not later.has_changed(:switch(child), time)
      tree.name_lasts(earlier, later, group, name)
      if child is :rows(inner) { rows_stay(earlier, later, time, inner, is_ordered) }
    } else {
      prove not later.has_changed(:content(:group(group)), time)
      tree.layout_changes_show(earlier, later, time)
    }
  }
}

proof fn reach_stays<Value: Owned + Copy + Equal>(
  earlier: Tree<Value>,
  later: Tree<Value>,
  time: Int,
  rows: Rows,
  names: [Text],
  is_ordered: Bool,
) {
  require later.follows(earlier), time <= earlier.clock
  require every aspect: Aspect {
    if reach_depends(earlier, rows, names, is_ordered, aspect) {
      not later.has_changed(aspect, time)
    }
  }

  claim later.has(:rows(rows))
  claim identical(reach(later, rows, names, is_ordered), reach(earlier, rows, names, is_ordered))
  claim every aspect: Aspect {
    reach_depends(later, rows, names, is_ordered, aspect)
      == reach_depends(earlier, rows, names, is_ordered, aspect)
  }

  if names.is_empty() {
    rows_stay(earlier, later, time, rows, is_ordered)
  } else {
    name = names[names.size - 1]
    reached = reach(earlier, rows, names[..names.size - 1], is_ordered)
    reach_stays(earlier, later, time, rows, names[..names.size - 1], is_ordered)
    prove every part in reached {
      identical(follow(later, part, name, is_ordered), follow(earlier, part, name, is_ordered))
        and every aspect: Aspect {
          follow_depends(later, part, name, is_ordered, aspect)
            == follow_depends(earlier, part, name, is_ordered, aspect)
        }
    } by {
      follow_stays(earlier, later, time, part, name, is_ordered)
    }
  }
}

proof fn column_stays<Value: Owned + Copy + Equal>(
  earlier: Tree<Value>,
  later: Tree<Value>,
  time: Int,
  rows: Rows,
  names: [Text],
  is_ordered: Bool,
) {
  require later.follows(earlier), time <= earlier.clock, earlier.has(:rows(rows))
  require every aspect: Aspect {
    if column_depends(earlier, rows, names, is_ordered, aspect) {
      not later.has_changed(aspect, time)
    }
  }

  claim later.has(:rows(rows))
  claim identical(column(later, rows, names, is_ordered), column(earlier, rows, names, is_ordered))
  claim every aspect: Aspect {
    column_depends(later, rows, names, is_ordered, aspect)
      == column_depends(earlier, rows, names, is_ordered, aspect)
  }

  reach_stays(earlier, later, time, rows, names, is_ordered)
  tree.changes_show(earlier, later, time)
  prove every part in reach(earlier, rows, names, is_ordered) {
    if part is some(:field(field)) { not later.has_changed(:content(:field(field)), time) }
  }
}

// While nothing that a source depends on changes, it gives the same input and depends on the same.
pub proof fn source_stays<Value: Owned + Copy + Equal>(
  earlier: Tree<Value>,
  later: Tree<Value>,
  time: Int,
  source: Source,
) {
  require later.follows(earlier), time <= earlier.clock, parts.id_of(source.part()) <= earlier.clock
  require every aspect: Aspect {
    if source.depends_on(earlier, aspect) { not later.has_changed(aspect, time) }
  }

  claim every input: Input<Value> { source.gives(input, later) == source.gives(input, earlier) }
  claim every aspect: Aspect {
    source.depends_on(later, aspect) == source.depends_on(earlier, aspect)
  }

  if earlier.has(source.part()) {
    if source is :field(field) {
      prove not later.has_changed(:content(:field(field)), time)
      tree.changes_show(earlier, later, time)
    }

    if source is :unordered_column(rows, names) {
      column_stays(earlier, later, time, rows, names, false)
    }

    if source is :ordered_column(rows, names) {
      column_stays(earlier, later, time, rows, names, true)
    }
  } else {
    prove not later.has(source.part())
  }
}

// A source only depends on what's within its field or its list, and on an order only if it says so.
pub proof fn depends_inside<Value: Owned + Copy + Equal>(
  at: Tree<Value>,
  source: Source,
  aspect: Aspect,
) {
  about source.depends_on(at, aspect)

  claim if source.depends_on(at, aspect) {
    at.is_within(aspect.part(), source.part())
      and if aspect is :order(_) { source is :ordered_column(_, _) }
  }

  if at.has(source.part()) {
    if source is :unordered_column(rows, names) {
      reach_depends_inside(at, rows, names, false, aspect)
      reach_stays_inside(at, rows, names, false)
    }

    // An ordered column is inside its list for the same reasons.
    if source is :ordered_column(rows, names) {
      reach_depends_inside(at, rows, names, true, aspect)
      reach_stays_inside(at, rows, names, true)
    }
  }
}

proof fn reach_depends_inside<Value: Owned + Copy + Equal>(
  at: Tree<Value>,
  rows: Rows,
  names: [Text],
  is_ordered: Bool,
  aspect: Aspect,
) {
  require at.has(:rows(rows))

  claim if reach_depends(at, rows, names, is_ordered, aspect) {
    at.is_within(aspect.part(), :rows(rows)) and if aspect is :order(_) { is_ordered }
  }

  if not names.is_empty() {
    name = names[names.size - 1]
    reach_depends_inside(at, rows, names[..names.size - 1], is_ordered, aspect)
    reach_stays_inside(at, rows, names[..names.size - 1], is_ordered)
    prove every from in reach(at, rows, names[..names.size - 1], is_ordered) {
      if follow_depends(at, from, name, is_ordered, aspect) {
        at.is_within(aspect.part(), :rows(rows))
      }
    } by {
      if from is some(:group(group)) { tree.children_are_within(at, :group(group), :rows(rows)) }
    }
  }
}

// A check that depends on anything within a part, or on what its parent holds, involves that part.
proof fn change_involves<Value: Owned + Copy + Equal>(
  at: Tree<Value>,
  owner: Part,
  reads: [Source],
  part: Part,
) {
  about involves(at, owner, reads, part)

  claim every aspect: Aspect {
    if depends_on(at, owner, reads, aspect)
        and (at.is_within(aspect.part(), part)
          or (aspect is :content(holder) and at.parent(part) == holder)) {
      involves(at, owner, reads, part)
    }
  }

  prove every aspect: Aspect {
    every source in reads {
      if source.depends_on(at, aspect) and at.is_within(aspect.part(), part) {
        at.is_within(source.part(), part)
          or (source is not :field(_) and at.is_within(part, source.part()))
      }
    }
  } by {
    tree.outer_parts_nest(at, aspect.part(), source.part(), part)
  }
}
