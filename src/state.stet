// The stored data, and the rules that every change to it has to follow.
import server/saved_state { Tx }
import server/store
import ./access { Role }
import ./flow { Flow }

pub type State { pub flows: store.Table<Text, Flow> = store.Table() }
pub State is store.Tables

pub const database = saved_state.Database<State>.new()

pub State is saved_state.Stored {
  keeps_members = true

  // If a change breaks one of these, nothing is saved.
  fn rules(before: State, after: State, edit tx: Tx) {
    State { flows } = after  // A new table won't compile until it's listed here.

    by_staff = flows.all_changes(before.flows, (_, _, _) => tx.role >= Role.staff.rank)
    tx.guard_rule("only staff publish a flow", by_staff)

    flows_are_fixed = flows.all_old_rows(before.flows, _ => false)
    tx.guard_rule("a published flow never changes", flows_are_fixed)
  }
}
