// Finds which of many spans overlap a given one, without looking at most of them.

import ./geometry { Span, Tick }

const group_size = 128

// Spans that start at about the same time. They all lie between `start` and `end`.
data Group { start: Tick, end: Tick, members: List<Size> }

pub type SpanIndex { pub readonly spans: List<Span>, groups: List<Group> }
  claim every group in @groups { is_sound(group, @spans) }
  claim every index in 0..@spans.size { is_grouped(index, @groups) }
  claim @groups.sum(group => group.members.size) == @spans.size
  claim every index: Size { times_grouped(index, @groups) <= 1 }

spec fn is_sound(group: Group, spans: [Span]) -> Bool {
  every index in group.members {
    index < spans.size and group.start <= spans[index].start and spans[index].end <= group.end
  }
}

spec fn is_grouped(index: Int, groups: [Group]) -> Bool {
  any group in groups {
    any member in group.members { member == index }
  }
}

spec fn times_grouped(index: Size, groups: [Group]) -> Int {
  groups.sum(group => group.members.count_of(index))
}

pub fn SpanIndex.new(take spans: List<Span>) -> SpanIndex {
  claim result.spans == old spans

  var order = List.filled_by(spans.size, index => Size(index)), groups = List<Group>()
  prove every index: Size { order.count_of(index) <= 1 }
  order.sort_by_int(index => spans[index].start)
  for at, index in order {
    invariant every done in order[..at] { is_grouped(done, groups) }
    invariant every each: Size { times_grouped(each, groups) == order[..at].count_of(each) }

    span = spans[index]
    if edit groups.last() is some(group) and group.members.size < group_size {
      group.start = min(group.start, span.start)
      group.end = max(group.end, span.end)
      group.members.push(index)
    } else {
      groups.push(Group { start: span.start, end: span.end, members: [index] })
    }
  }

  SpanIndex { spans, groups }
}

// Returns the index of each span that overlaps this one, once.
pub fn SpanIndex.overlapping(self, span: Span) -> List<Size> {
  claim every index in result { index < @spans.size and @spans[index].overlaps(span) }
  claim every index in 0..@spans.size {
    if @spans[index].overlaps(span) { result.has(index) }
  }

  claim every index: Size { result.count_of(index) <= 1 }

  claim result.size <= @spans.size

  var found = List<Size>()
  for at, group in @groups {
    invariant found.size <= @groups[..at].sum(each => each.members.size)
    invariant every index: Size { found.count_of(index) <= times_grouped(index, @groups[..at]) }
    invariant every done in @groups[..at] {
      every index in done.members {
        if @spans[index].overlaps(span) { found.has(index) }
      }
    }

    if group.end <= span.start or group.start >= span.end { continue }
    found.append(group.members.filter(index => @spans[index].overlaps(span)))
  }

  found
}
