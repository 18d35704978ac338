// Lemmas that turn what's known of ids into facts about the keys that they stand for.

part of window

// Whether a window can move from `before` to `span` by counting only covered items.
spec fn can_follow(span: Span, before: Span, covered: [Span], size: Int) -> Bool {
  before.start <= span.start <= span.end <= size
    and before.end <= span.end
    and leads_to(covered, before.end, span.start, span.end)
}

spec fn is_all_covered(span: Span, covered: [Span], size: Int) -> Bool {
  span.start <= span.end <= size and leads_to(covered, span.start, span.start, span.end)
}

spec fn Window.is_placed(self, span: Span, covered: [Span], size: Int) -> Bool {
  @start == span.start
    and @end == span.end
    and is_all_covered(span, covered, size)
    and @tally.start == covered_before(covered, span.start)
    and @tally.end == covered_before(covered, span.end)
}

proof fn move_is_covered(before: Span, span: Span, covered: [Span], size: Int) {
  spec end = covered_before(covered, span.end)

  require can_follow(span, before, covered, size)

  claim end == covered_before(covered, before.end) + span.end - max(before.end, span.start)
  claim end == covered_before(covered, span.start) + span.end - span.start
  claim end <= covered_before(covered, size)

  coverage_grows(covered, before.end, max(before.end, span.start))
  coverage_grows(covered, max(before.end, span.start), span.end)
  coverage_grows(covered, span.start, span.end)
  coverage_grows(covered, span.end, size)
}
