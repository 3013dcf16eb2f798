// Who is in line for each row. A place outlasts a wait, since being released doesn't end it.
import ./store { RowId, SessionId }

// Places are numbered as they're taken, across all the lines.
type Place { row: RowId, number: Size }

pub type Lines { places: Map<SessionId, Place> = Map(), next_number: Size = 0 }
  // A newcomer is last, and there are no ties.
  claim every _, place in @places { place.number < @next_number }
  claim every session, place in @places {
    every other, its in @places { session == other or place.number != its.number }
  }

pub fn Lines.new() -> Lines { Lines {} }

pub spec fn Lines.row_of(self, session: SessionId) -> RowId? { @places.get(session)?.row }

// Returns the number of the session's place, or the one that it would get by joining a line now.
pub fn Lines.number(self, session: SessionId) -> Size {
  @places.get(session)?.number else @next_number
}

// `other` is in line for the row, and this session joined that line later, or isn't in it.
pub spec fn Lines.is_behind(self, session: SessionId, other: SessionId, row: RowId) -> Bool {
  @row_of(other) == row and (@row_of(session) != row or @number(other) < @number(session))
}

pub spec fn Lines.has_same_place(self, session: SessionId, before: Lines) -> Bool {
  @places.get(session) == before.places.get(session)
}

// The session is in line for just the row that it needs: where it was, or else at the back.
pub spec fn Lines.has_lined_up(self, session: SessionId, needed: RowId?, before: Lines) -> Bool {
  @row_of(session) == needed
    and if before.row_of(session) == needed {
      @has_same_place(session, before)
    } else {
      every other, its in @places { other == session or its.number < @number(session) }
    }
}

// Returns the first in line for the row, unless that's this session.
pub fn Lines.first_ahead_of(self, session: SessionId, row: RowId) -> SessionId? {
  claim if result is some(first) { @is_behind(session, first, row) }
  claim every other: SessionId { not @is_behind(result else session, other, row) }

  var first = session, lowest = @next_number
  for other, place in @places {
    invariant (first == session and lowest == @next_number)
      or @places.get(first) == Place { row, number: lowest }
    invariant every seen, its in @places {
      _rest.has(seen) or its.row != row or lowest <= its.number
    }

    if place.row == row and place.number < lowest {
      first = other
      lowest = place.number
    }
  }

  if first == session { none } else { first }
}

// Records which row, if any, the session's statement has stopped at.
pub fn Lines.line_up(edit self, session: SessionId, needed: RowId?) {
  claim @has_lined_up(session, needed, old self)
  claim every other: SessionId { other == session or @has_same_place(other, old self) }

  if @places.get(session)?.row == needed { return }
  if needed is some(row) {
    @places[session] = Place { row, number: @next_number }
    @next_number += 1
  } else {
    @places.swap_remove(session)
  }
}
