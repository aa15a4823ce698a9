// Finds which of many spans overlap some given times, without looking at most of the others.

part proofs/span_index

import ./geometry { Span, Tick, are_in_sequence, overlaps_any }

// Spans of about the same length, in order of start. The few long ones that a search finds are then
// side by side, and not scattered among brief ones. Each member has the run that begins with it.
data Group { members: List<Size>, runs: List<Run> }

// Some members that a search can skip in one step. They stop just before the member at `next`, and
// none of their spans lasts beyond `end`.
data Run { next: Size, end: Tick }

pub type SpanIndex { pub readonly spans: List<Span>, groups: List<Group> }
  claim every group in @groups { is_sound(group, @spans) }
  claim every index in 0..@spans.size { is_grouped(index, @groups) }
  claim @groups.sum(group => group.members.size) == @spans.size
  claim every index: Size { times_grouped(index, @groups) <= 1 }

pub fn SpanIndex.new(take spans: List<Span>) -> SpanIndex {
  claim never panics
  claim result.spans == old spans

  by_length = group_by_length(spans)
  var groups = List<Group>()
  for at, members in by_length {
    invariant every done in by_length[..at] {
      every index in done { is_grouped(index, groups) }
    }

    invariant every index: Size {
      times_grouped(index, groups) == by_length[..at].sum(done => done.count_of(index))
    }

    if not members.is_empty() {
      groups.push(Group { members, runs: runs_of(members, spans) })
    }
  }

  SpanIndex { spans, groups }
}

// Returns the members of a group for each power of two, though most are empty.
fn group_by_length(spans: [Span]) -> List<List<Size>> {
  claim never panics
  claim every members in result { are_sorted_by_start(members, spans) }
  claim every index in 0..spans.size {
    any members in result { members.has(index) }
  }

  claim result.sum(members => members.size) == spans.size
  claim every index: Size { result.sum(members => members.count_of(index)) <= 1 }

  var order = List.filled_by(spans.size, index => Size(index))
  prove every index: Size { order.count_of(index) <= 1 }
  order.sort_by_int(index => spans[index].start)

  var by_length = List.filled(64, List<Size>())
  for at, index in order {
    invariant by_length.size == 64
    invariant every members in by_length { are_sorted_by_start(members, spans) }
    invariant at == order.size or every members in by_length {
      every each in members { spans[each].start <= spans[order[at]].start }
    }

    invariant every done in order[..at] { by_length[spans[done].length().bit_width()].has(done) }
    invariant by_length.sum(members => members.size) == at
    invariant every each: Size {
      by_length.sum(members => members.count_of(each)) == order[..at].count_of(each)
    }

    by_length[spans[index].length().bit_width()].push(index)
  }

  by_length
}

// A run is one member, or else a member and the two runs after it, if they're the same size. So the
// runs form balanced trees, and it takes a logarithmic number of steps to reach any member.
fn runs_of(members: [Size], spans: [Span]) -> List<Run> {
  proved require every index in members { index < spans.size }
  claim never panics
  claim are_runs_of(result, members, spans)

  var runs = List.filled_by(members.size, at => Run { next: at + 1, end: spans[members[at]].end })
  for at in reverse 0..runs.size {
    // A run that takes in two others lasts as long as the longest of its parts.
    invariant are_runs_of(runs, members, spans)

    left = runs.get(at + 1) else continue
    right = runs.get(left.next) else continue
    if left.next - (at + 1) == right.next - left.next {
      runs[at] = Run { next: right.next, end: max(runs[at].end, max(left.end, right.end)) }
    }
  }

  runs
}

// Returns the index of each span that overlaps any of these times, once.
pub fn SpanIndex.overlapping(self, times: [Span]) -> List<Size> {
  proved require are_in_sequence(times)
  claim never panics
  claim every index in result { index < @spans.size and overlaps_any(@spans[index], times) }
  claim every index in 0..@spans.size {
    if overlaps_any(@spans[index], times) { result.has(index) }
  }

  claim every index: Size { result.count_of(index) <= 1 }

  claim result.size <= @spans.size

  var found = List<Size>()
  for at, group in @groups {
    invariant found.size <= @groups[..at].sum(each => each.members.size)
    invariant every index: Size { found.count_of(index) <= times_grouped(index, @groups[..at]) }
    invariant every done in @groups[..at] {
      every index in done.members {
        if overlaps_any(@spans[index], times) { found.has(index) }
      }
    }

    found.append(group.overlapping(@spans, times))
  }

  found
}

// Each time goes on from where the last one stopped. A member that was passed has either been found
// or has ended.
fn Group.overlapping(self, spans: [Span], times: [Span]) -> List<Size> {
  proved require is_sound(self, spans) and are_in_sequence(times)
  claim never panics
  claim every index in result { index < spans.size and overlaps_any(spans[index], times) }
  claim every index in @members {
    if overlaps_any(spans[index], times) { result.has(index) }
  }

  claim every index: Size { result.count_of(index) <= @members.count_of(index) }
  claim result.size <= @members.size

  var found = List<Size>(), at = 0
  for turn, time in times {
    invariant has_reached(self, spans, times, found, at) and is_past(self, spans, times[..turn], at)

    if time.length() == 0 { continue }
    while at < @members.size and spans[@members[at]].start < time.end {
      invariant has_reached(self, spans, times, found, at)
        and is_past(self, spans, times[..turn], at)
      decreases @members.size - at

      if spans[@members[at]].overlaps(time) { found.push(@members[at]) }
      at = if @runs[at].end <= time.start { @runs[at].next } else { at + 1 }
    }
  }

  found
}
