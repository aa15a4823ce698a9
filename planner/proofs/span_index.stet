// What holds of an index, and of a search through it.

part of span_index

spec fn is_sound(group: Group, spans: [Span]) -> Bool {
  are_sorted_by_start(group.members, spans) and are_runs_of(group.runs, group.members, spans)
}

spec fn are_sorted_by_start(members: [Size], spans: [Span]) -> Bool {
  (every index in members { index < spans.size }) and every j in 0..members.size {
    every i in 0..j { spans[members[i]].start <= spans[members[j]].start }
  }
}

spec fn are_runs_of(runs: [Run], members: [Size], spans: [Span]) -> Bool {
  runs.size == members.size and every at in 0..runs.size {
    at < runs[at].next <= runs.size
      and every i in at..runs[at].next { spans[members[i]].end <= runs[at].end }
  }
}

spec fn is_grouped(index: Int, groups: [Group]) -> Bool {
  any group in groups {
    any member in group.members { member == index }
  }
}

spec fn times_grouped(index: Size, groups: [Group]) -> Int {
  groups.sum(group => group.members.count_of(index))
}

// Of the members before `at`, just those that overlap the times have been found.
spec fn has_reached(group: Group, spans: [Span], times: [Span], found: [Size], at: Int) -> Bool {
  found.size <= at <= group.members.size
    and (every index in found { index < spans.size and overlaps_any(spans[index], times) })
    and (every i in 0..at {
      if overlaps_any(spans[group.members[i]], times) { found.has(group.members[i]) }
    })
    and every index: Size { found.count_of(index) <= group.members[..at].count_of(index) }
}

// No member from `at` on overlaps these times.
spec fn is_past(group: Group, spans: [Span], times: [Span], at: Int) -> Bool {
  every i in at..group.members.size {
    every time in times { not spans[group.members[i]].overlaps(time) }
  }
}
