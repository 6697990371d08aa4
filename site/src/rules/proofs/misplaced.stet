part of misplaced

proof fn rows_split_by_fate(rows: [Misplaced], measure: Measure) {
  claim if every row in rows { mistakes.has(row.fate) } {
    rows.sum(row => row.amount(measure)) == mistakes.sum(fate => listed(rows, fate, measure))
  }
}
