// Times of day, and arithmetic on the spans between them.

pub const minutes_per_day = 24 * 60

// A time of day, in minutes since midnight.
pub type Minute = Int where 0 <= it <= minutes_per_day
pub type Length = Int where 1 <= it <= minutes_per_day

// A span includes its start and not its end.
pub data Span { start: Minute, end: Minute } where start < end

pub fn clock(minute: Minute) -> Text { "{(minute / 60).zero_pad(2)}:{(minute % 60).zero_pad(2)}" }

pub Span is Shown {
  fn text(self) -> Text { "{clock(@start)}-{clock(@end)}" }
}

pub spec fn covers(spans: [Span], minute: Int) -> Bool {
  any span in spans { span.start <= minute < span.end }
}

pub spec fn fits_in(spans: [Span], start: Int, length: Int) -> Bool {
  any span in spans { span.start <= start and start + length <= span.end }
}

// They're in order, and no two touch.
pub spec fn are_apart(spans: [Span]) -> Bool {
  every later in 0..spans.size {
    every at in 0..later { spans[at].end < spans[later].start }
  }
}

// Returns the stretches of `whole` that no part covers, in order.
pub fn without(whole: Span, parts: [Span]) -> List<Span> {
  claim are_apart(result)
  claim every minute: Int {
    covers(result, minute) == (whole.start <= minute < whole.end and not covers(parts, minute))
  }

  var rest = List<Span>(), start = whole.start
  sorted = parts.sorted_by(part => part.start)
  for at, part in sorted {
    invariant whole.start <= start and every done in sorted[..at] { done.end <= start }
    invariant are_apart(rest) and every span in rest { span.end < start }
    invariant every minute: Int {
      covers(rest, minute)
        == (whole.start <= minute < min(start, whole.end) and not covers(sorted, minute))
    }

    end = min(part.start, whole.end)
    if start < end { rest.push(Span { start, end }) }
    start = max(start, part.end)
  }

  if start < whole.end { rest.push(Span { start, end: whole.end }) }
  rest
}

// Returns the first start from `earliest` on at which a slot fits in one of these ordered spans.
pub fn first_fit(spans: [Span], earliest: Int, length: Int) -> Int? {
  claim if result is some(first) { earliest <= first and fits_in(spans, first, length) }
  claim every start: Int {
    if are_apart(spans) and length > 0 and earliest <= start and fits_in(spans, start, length) {
      result is some(first) and first <= start
    }
  }

  found = try spans.first_where(span => max(earliest, span.start) + length <= span.end)
  max(earliest, found.start)
}

// Returns the last start up to `latest` at which a slot fits in one of these ordered spans.
pub fn last_fit(spans: [Span], latest: Int, length: Int) -> Int? {
  found = try spans.last_where(span => min(latest, span.end - length) >= span.start)
  min(latest, found.end - length)
}
