// The terms that narrowing's claims use. None of this runs.
part of narrowing

spec fn is_unchanged(id: RowId, setup: Map<RowId, Row>, final_rows: [Row]) -> Bool {
  setup.get(id) is some(row) and final_rows.has(row)
}

// The query has no use for this setup row of its table.
spec fn ignores(run: QueryRun, id: RowId, setup: Map<RowId, Row>, final_rows: [Row]) -> Bool {
  match run.reach() {
    :keys(keys) => not keys.has(id.key)
    :whole_table => scan_ignores(run, id, setup, final_rows)
  }
}

// The query's filter rejects the row, or fails on an earlier one.
spec fn scan_ignores(run: QueryRun, id: RowId, setup: Map<RowId, Row>, final_rows: [Row]) -> Bool {
  any at, row in final_rows {
    setup.get(id) == row and (rejects(run, row) or fails_before(run, at, final_rows))
  }
}

spec fn rejects(run: QueryRun, row: Row) -> Bool {
  run.query.matches(row, run.variables) returns false
}

spec fn fails_on(run: QueryRun, row: Row) -> Bool { run.query.matches(row, run.variables) fails }

spec fn fails_before(run: QueryRun, at: Int, rows: [Row]) -> Bool {
  any earlier, row in rows { earlier < at and fails_on(run, row) }
}

spec fn Uses.includes(self, run: QueryRun) -> Bool {
  match run.reach() {
    :keys(keys) => every key in keys { @inserted.has(key) }
    :whole_table => any scan in @scans { identical(scan, run) }
  }
}

spec fn Uses.leave_idle(self, id: RowId, setup: Map<RowId, Row>, final_rows: [Row]) -> Bool {
  is_unchanged(id, setup, final_rows)
    and not @inserted.has(id.key)
    and every run in @scans { scan_ignores(run, id, setup, final_rows) }
}
