// Who may do what. Handlers don't test the caller themselves.

// A higher rank includes the lower ones. An account's role in the library is `Int(rank)`, which is
// saved, so don't reorder these.
pub type Rank = principal | office | admin
