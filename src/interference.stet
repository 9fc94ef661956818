// Proves that a write leaves alone what it should. Nothing calls this code.
import error
import server/saved_state { Tx }
import ./access { Viewer }
import ./admission
import ./description { WrittenScenario }
import ./flow { Flow }
import ./records { Answer, Record }
import ./state { State }

// Every route that edits the State, with its inputs. Add a case for each new one.
pub type Write =
  | publish(Flow)
  | add_scenario(flow_id: Text, written: WrittenScenario)
  | set_admission(member_id: Text, is_admitted: Bool)
  | start(flow_id: Text, seed: u64)
  | answer(attempt_id: Text, answer: Answer)

// Returns false if it's refused.
inline fn apply(edit state: State, edit tx: Tx, write: Write) -> Bool {
  match write {
    :publish(flow) => _ = state.add_flow(edit tx, flow)
    :add_scenario(flow_id, written) => state.add_scenario(tx, flow_id, written) catch _ {
      return false
    }
    :set_admission(id, is_admitted) => admission.set(edit state, tx, id, is_admitted) catch _ {
      return false
    }
    :start(flow_id, seed) => _ = records.start(edit state, edit tx, flow_id, seed) catch _ {
      return false
    }
    :answer(id, answer) => _ = records.take_answer(edit state, tx, id, answer) catch _ {
      return false
    }
  }

  true
}

// Fetching again gives the same notice, whoever writes in between, unless the shop itself answers
// that notice or starts another attempt at that flow.
pub fn notice_waits(edit state: State, edit tx: Tx, write: Write, viewer: Viewer, id: Str) -> Bool
    fails nothing {
  claim result

  record = records.find(state, viewer, id) catch _ { return true }
  notice = record.waiting_notice()
  moves_on = tx.user_id == record.shop_id and match write {
    :publish(_) | :add_scenario(_, _) | :set_admission(_, _) => false
    :start(flow_id, _) => flow_id == record.saved.flow_id
    :answer(attempt_id, answer) => attempt_id == id and notice?.id == answer.notice
  }

  if apply(edit state, edit tx, write) and moves_on { return true }
  again = records.find(state, viewer, id) catch _ { return false }
  prove differ_only_in_scenarios(again, record)
  again.waiting_notice() == notice
}

spec fn differ_only_in_scenarios(now: Record, was: Record) -> Bool {
  identical(now, Record { ..was, flow: now.flow }) and now.flow.differs_only_in_scenarios(was.flow)
}

// An attempt that has started keeps its sequences and its verdict when a scenario is added.
pub fn attempt_keeps_its_scenarios(
  edit state: State,
  tx: Tx,
  flow_id: Str,
  written: WrittenScenario,
  viewer: Viewer,
  id: Str,
) -> ProofOnly<Bool> fails nothing {
  claim result

  record = records.find(state, viewer, id) catch _ { return proof_only(true) }
  (listed, verdict) = (record.listed(state, viewer), record.verdict())
  state.add_scenario(tx, flow_id, written) catch _ {}
  again = records.find(state, viewer, id) catch _ { return proof_only(false) }
  (listed_again, verdict_again) = (again.listed(state, viewer), again.verdict())
  proof_only(listed_again == listed and verdict_again == verdict)
}

// Once an answer is taken, another to the same notice is refused.
pub fn answer_counts_once(edit state: State, tx: Tx, id: Str, first: Answer, second: Answer) -> Bool
    fails nothing {
  claim result

  if second.notice != first.notice { return true }
  _ = records.take_answer(edit state, tx, id, first) catch _ { return true }
  _ = records.take_answer(edit state, tx, id, second) catch _ { return true }
  false
}

type Lookup = found(Record) | refused(error.Error)

inline fn look_up(state: State, viewer: Viewer, id: Str) -> Lookup {
  :found(records.find(state, viewer, id) catch refusal { return :refused(refusal) })
}

// What one shop starts or answers makes no difference to what another gets for any attempt's id,
// even to the wording of a refusal. Staff change only the scenarios of its flow, by adding one.
pub fn shops_stay_apart(
  edit state: State,
  edit tx: Tx,
  write: Write,
  viewer: Viewer,
  id: Str,
) -> ProofOnly<Bool> fails nothing {
  claim result

  if viewer.only_shop() is none or viewer.only_shop() == tx.user_id { return proof_only(true) }
  before = look_up(state, viewer, id)
  _ = apply(edit state, edit tx, write)
  after = look_up(state, viewer, id)
  proof_only(
    match (write, before, after) {
      (:add_scenario(_, _), :found(was), :found(now)) if tx.role >= 2 =>
        differ_only_in_scenarios(now, was)
      else => identical(before, after)
    }
  )
}
