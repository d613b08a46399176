// Removes disallowed cents from a cost. A cost's cents are numbered from 0, and each finding names
// a run of them, so findings that overlap remove their common cents once.
import ./findings { FindingId, Reversed, any_stands_spec }
import ./money { Money }

// A finding disallows the cents from `start` up to, but not including, `end`.
pub data Span { finding: FindingId, start: Money, end: Money } where start <= end

// An amount, and the parts of it that findings disallow.
pub type Audited { pub readonly amount: Money, spans: List<Span> }
  claim every span in @spans { span.end <= @amount }
  claim every later in 0..@spans.size {
    every earlier in 0..later { @spans[earlier].start <= @spans[later].start }
  }

pub spec fn covers(spans: [Span], reversed: Reversed, cent: Int) -> Bool {
  any span in spans {
    not reversed.has(span.finding) and span.start.units <= cent < span.end.units
  }
}

// Whether a finding that hasn't been reversed names this cent.
pub spec fn Audited.is_disallowed(self, reversed: Reversed, cent: Int) -> Bool {
  covers(@spans, reversed, cent)
}

pub spec fn Audited.disallowed_cents(self, reversed: Reversed) -> Int {
  range_list(0, @amount.units).count(cent => @is_disallowed(reversed, cent))
}

pub fn Audited.new(amount: Money, spans: [Span]) -> Audited {
  require every span in spans { span.end <= amount }
  claim result.amount == amount
  claim every reversed: Reversed {
    every cent in 0..amount.units {
      result.is_disallowed(reversed, cent) == covers(spans, reversed, cent)
    }
  }

  Audited { amount, spans: spans.sorted_by(span => span.start) }
}

pub fn Audited.disallowed(self, reversed: Reversed) -> Money {
  claim result.units == @disallowed_cents(reversed)
  claim result <= @amount

  @disallowed_before(reversed, @amount)
}

// How much is disallowed of the cents before `limit`. Ranking the disputes is slower unless this is
// inline.
pub inline fn Audited.disallowed_before(self, reversed: Reversed, limit: Money) -> Money {
  // Each cent counts once if any finding names it, however many do.
  claim result.units == range_list(0, limit.units).count(cent => @is_disallowed(reversed, cent))
  claim result <= limit

  // The spans are in order of their starts, so only what lies past `reached` can be new.
  var removed: Money = 0, reached: Money = 0
  for at, span in @spans {
    invariant removed <= reached <= limit
    invariant every cent in 0..limit.units {
      if covers(@spans[..at], reversed, cent) { cent < reached.units }
    }

    invariant every later in at..@spans.size {
      every cent in @spans[later].start.units..reached.units {
        covers(@spans[..at], reversed, cent)
      }
    }

    invariant removed.units
      == range_list(0, limit.units).count(cent => covers(@spans[..at], reversed, cent))

    start = max(span.start, reached)
    end = min(span.end, limit)
    if end <= start or reversed.has(span.finding) { continue }
    spec before = @spans[..at]
    spec after = @spans[..at + 1]
    proof count_with_run(
      limit.units,
      start.units,
      end.units,
      cent => covers(before, reversed, cent),
      cent => covers(after, reversed, cent),
    )

    removed += end - start
    reached = end
  }

  removed
}

// The disputed findings on this amount, or none if any of them disallows only a part of it.
pub fn Audited.disputed_as_a_whole(self, disputed: Reversed) -> List<FindingId>? {
  claim if result is some(whole) {
    every reversed: Reversed {
      if findings.is_within(reversed, disputed) {
        every cent in 0..@amount.units {
          @is_disallowed(reversed, cent)
            == (@is_disallowed(disputed, cent) or any_stands_spec(whole, reversed))
        }
      }
    }
  }

  spans = @spans.filter(span => disputed.has(span.finding))
  if spans.any(span => span.start > 0 or span.end < @amount) { return none }
  spans.map(span => span.finding)
}

// Adding a run of new cents raises the count by the length of the run.
proof fn count_with_run(
  size: Int,
  start: Int,
  end: Int,
  before: fn(Int) -> Bool,
  after: fn(Int) -> Bool,
) {
  require 0 <= start <= end <= size
  require every cent in start..end { not before(cent) }
  require every cent in 0..size { after(cent) == (before(cent) or start <= cent < end) }
  claim range_list(0, size).count(after) == range_list(0, size).count(before) + end - start

  if size > 0 {
    count_with_run(size - 1, min(start, size - 1), min(end, size - 1), before, after)
  }
}
