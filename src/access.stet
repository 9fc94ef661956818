// Who may do what. Handlers don't test the caller themselves.

// Each role may do all that the ones above it in this table may. Accounts store the rank.
pub table Role | rank: Int {
  developer    | 0
  reviewer     | 1
  staff        | 2
  admin        | 3
}
