// Turns drawn moves into windows that grow, shrink, repeat and jump, but never go back.

import variety { Period }
import /src/spans { Span }

// How far a window's start and its end each advance. The end keeps up with the start.
type Advance = Int where 0 <= it <= 20
pub type Move = (Advance, Advance)

pub fn spans_of(moves: [Move]) -> List<Span> {
  var start: Size = 0, end: Size = 0
  moves.map(((start_by, end_by)) => {
    start += start_by
    end = max(start, end + end_by)
    Span { start, end }
  })
}

// The moves begin at `first`, and each counts this `unit` of time.
pub fn periods_of(moves: [Move], first: Moment, unit: Duration) -> List<Period> {
  spans_of(moves)
    .map(span => Period { start: first + span.start * unit, end: first + span.end * unit })
}

// With moves of a few microseconds, many items fall on a period's edge.
type ShortAdvance = Int where 0 <= it <= 9
pub type ShortMove = (ShortAdvance, ShortAdvance)

pub fn short_periods_of(moves: [ShortMove], first: Moment) -> List<Period> {
  periods_of(moves.map(((start_by, end_by)) => (Advance(start_by), Advance(end_by))), first, 1us)
}
