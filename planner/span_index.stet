// Finds which of many spans overlap some given times, without looking at most of the others.

import ./geometry { Span, Tick, are_in_sequence, overlaps_any }

// Spans of about the same length, in order of start. The few long ones that a search finds are then
// side by side, and not scattered among brief ones. Each member has the run that begins with it.
data Group { members: List<Size>, runs: List<Run> }

// Some members that a search can skip in one step. They stop just before the member at `next`, and
// none of their spans lasts beyond `end`.
data Run { next: Size, end: Tick }

pub type SpanIndex { pub readonly spans: List<Span>, groups: List<Group> }
  claim every group in @groups { is_sound(group, @spans) }
  claim every index in 0..@spans.size { is_grouped(index, @groups) }
  claim @groups.sum(group => group.members.size) == @spans.size
  claim every index: Size { times_grouped(index, @groups) <= 1 }

spec fn is_sound(group: Group, spans: [Span]) -> Bool {
  (every index in group.members { index < spans.size })
    and are_in_order(group.members, spans)
    and are_runs_of(group.runs, group.members, spans)
}

spec fn are_in_order(members: [Size], spans: [Span]) -> Bool {
  every j in 0..members.size {
    every i in 0..j { spans[members[i]].start <= spans[members[j]].start }
  }
}

spec fn are_runs_of(runs: [Run], members: [Size], spans: [Span]) -> Bool {
  runs.size == members.size and every at in 0..runs.size {
    at < runs[at].next <= runs.size
      and every i in at..runs[at].next { spans[members[i]].end <= runs[at].end }
  }
}

spec fn is_grouped(index: Int, groups: [Group]) -> Bool {
  any group in groups {
    any member in group.members { member == index }
  }
}

spec fn times_grouped(index: Size, groups: [Group]) -> Int {
  groups.sum(group => group.members.count_of(index))
}

pub fn SpanIndex.new(take spans: List<Span>) -> SpanIndex {
  claim result.spans == old spans

  var order = List.filled_by(spans.size, index => Size(index))
  order.sort_by_int(index => spans[index].start)

  var by_length = List.filled(64, List<Size>())
  for index in order { by_length[spans[index].length().bit_width()].push(index) }

  var groups = List<Group>()
  for members in take by_length {
    if members.is_empty() { continue }
    runs = runs_of(members, spans)
    groups.push(Group { members, runs })
  }

  SpanIndex { spans, groups }
}

// A run is one member, or else a member and the two runs after it, if they're the same size. So the
// runs form balanced trees, and it takes a logarithmic number of steps to reach any member.
fn runs_of(members: [Size], spans: [Span]) -> List<Run> {
  var runs = List.filled_by(members.size, at => Run { next: at + 1, end: spans[members[at]].end })
  for at in reverse 0..runs.size {
    left = runs.get(at + 1) else continue
    right = runs.get(left.next) else continue
    if left.next - (at + 1) == right.next - left.next {
      runs[at] = Run { next: right.next, end: max(runs[at].end, max(left.end, right.end)) }
    }
  }

  runs
}

// Returns the index of each span that overlaps any of these times, once.
pub fn SpanIndex.overlapping(self, times: [Span]) -> List<Size> {
  proved require are_in_sequence(times)
  claim every index in result { index < @spans.size and overlaps_any(@spans[index], times) }
  claim every index in 0..@spans.size {
    if overlaps_any(@spans[index], times) { result.has(index) }
  }

  claim every index: Size { result.count_of(index) <= 1 }

  claim result.size <= @spans.size

  var found = List<Size>()
  for group in @groups { found.append(group.overlapping(@spans, times)) }
  found
}

// Each time goes on from where the last one stopped. A member that was passed has either been found
// or has ended.
fn Group.overlapping(self, spans: [Span], times: [Span]) -> List<Size> {
  var found = List<Size>(), at = 0
  for time in times {
    if time.length() == 0 { continue }
    while at < @members.size and spans[@members[at]].start < time.end {
      if spans[@members[at]].overlaps(time) { found.push(@members[at]) }
      at = if @runs[at].end <= time.start { @runs[at].next } else { at + 1 }
    }
  }

  found
}
