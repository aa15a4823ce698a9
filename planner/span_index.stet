// Finds which of many spans overlap a given one, without looking at most of them.

import ./geometry { Span, Tick }

const group_size = 128

// Spans that start at about the same time. They all lie between `start` and `end`.
data Group { start: Tick, end: Tick, members: List<Size> }

pub type SpanIndex { pub readonly spans: List<Span>, groups: List<Group> }

pub fn SpanIndex.new(take spans: List<Span>) -> SpanIndex {
  var order = List.filled_by(spans.size, index => Size(index)), groups = List<Group>()
  order.sort_by_int(index => spans[index].start)
  for index in order {
    span = spans[index]
    if edit groups.last() is some(group) and group.members.size < group_size {
      group.end = max(group.end, span.end)
      group.members.push(index)
    } else {
      groups.push(Group { start: span.start, end: span.end, members: [index] })
    }
  }

  SpanIndex { spans, groups }
}

// Returns the index of each span that overlaps this one.
pub fn SpanIndex.overlapping(self, span: Span) -> List<Size> {
  var found = List<Size>()
  for group in @groups {
    if group.end <= span.start or group.start >= span.end { continue }
    for index in group.members {
      if @spans[index].overlaps(span) { found.push(index) }
    }
  }

  found
}
