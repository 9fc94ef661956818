// What a reviewer, or the shop itself, is shown about an attempt.
import json { Json }
import ./attempt { Attempt, Failure, Verdict }
import ./description { Line, line_for }
import ./flow { Name, Transition }
import ./records { Record }
import ./sequences { Sequence }
import ./standings { Result }

pub data Tally { correct: Int, wrong: Int, untested: Int }
pub data SequenceTally { correct: Int, wrong: Int, excused: Int, untested: Int }
pub data Shop { id: Text, name: Text }

pub data Summary is Json {
  id: Text,
  flow: Text,
  shop: Shop,
  number: Int,
  started_at: Moment,
  verdict: Verdict,
  required: Tally,
  optional: Tally,
  sequences: SequenceTally,
  newer_scenarios: Int,
}

pub fn summary(record: Record, shop_name: Str) -> Summary {
  claim result.id == record.id
    and result.shop.id == record.shop_id
    and result.verdict == record.verdict()

  flow = record.flow
  Summary {
    id: record.id,
    flow: record.saved.flow_id,
    shop: Shop { id: record.shop_id, name: shop_name },
    number: record.saved.number,
    started_at: record.saved.started_at,
    verdict: record.verdict(),
    required: tally(record, flow.required.keys()),
    optional: tally(record, flow.transitions().filter(it => not flow.required.has(it))),
    sequences: sequence_tally(record.saved.attempt),
    newer_scenarios: record.newer_scenarios(),
  }
}

fn tally(record: Record, transitions: [Transition]) -> Tally {
  results = transitions.map(transition => record.saved.attempt.coverage.result(transition))
  Tally {
    correct: results.count(it => it is :correct),
    wrong: results.count(it => it is :wrong),
    untested: results.count(it => it is :untested),
  }
}

fn sequence_tally(attempt: Attempt) -> SequenceTally {
  SequenceTally {
    correct: attempt.outcomes.count(it => it is :correct),
    wrong: attempt.outcomes.count(it => it is :wrong(_)),
    excused: attempt.outcomes.count(it => it is :excused(_)),
    untested: attempt.sequence_count - attempt.outcomes.size,
  }
}

pub data Covered { transition: Line, result: Result }
pub data CoverageReport is Json { items: List<Covered> }

pub fn coverage_report(record: Record) -> CoverageReport {
  spec transitions = record.flow.transitions()
  claim result.items.size == transitions.size
  claim every at, it in transitions {
    result.items[at].transition.shows(record.flow, it)
      and result.items[at].result == record.saved.attempt.coverage.result(it)
  }

  items = record.flow.transitions().map(transition => {
    Covered {
      transition: line_for(record.flow, transition),
      result: record.saved.attempt.coverage.result(transition),
    }
  })

  CoverageReport { items }
}

pub data FailureReport is Json {
  transition: Line,
  order: Text,
  events: List<Name>,
  reported: Name,
  fully_shortened: Bool,
}

pub fn failure_report(record: Record, failure: Failure) -> FailureReport {
  claim result.order == record.order_id(failure.order_number)
    and result.reported == failure.reported
  claim result.events.size == failure.events.size
    and every at, event in failure.events { record.flow.events.get(u8(event)) == result.events[at] }
  claim result.transition.to == record.flow.expected_after(failure.events)
  claim result.transition.shows(record.flow, record.flow.last_transition(failure.events))
  claim result.fully_shortened
    == (record.saved.attempt.shortener.subject(record.flow.last_transition(failure.events)) is none)

  transition = record.flow.last_transition(failure.events)
  FailureReport {
    transition: line_for(record.flow, transition),
    order: record.order_id(failure.order_number),
    events: failure.events.map(event => record.flow.event_name(event)),
    reported: failure.reported,
    fully_shortened: not record.saved.attempt.shortener.is_shortening(transition),
  }
}

pub type SequenceKind = retest | scenario
pub type SequenceResult = untested | correct | wrong | excused

pub data SequenceReport is Json {
  kind: SequenceKind,
  name: Name?,
  attempt: Text?,
  events: List<Name>,
  result: SequenceResult,
  order: Text?,
  reported: Name?,
  at: Int?,
}

pub fn sequence_report(record: Record, listed: [Sequence], index: Int) -> SequenceReport {
  claim result.events.size == listed[index].events.size
    and every at, event in listed[index].events {
      record.flow.events.get(u8(event)) == result.events[at]
    }

  (sequence, outcome) = (listed[index], record.saved.attempt.outcomes.get(index))
  mistake = outcome?.mistake()
  SequenceReport {
    kind: if sequence.source is :retest(_) { :retest } else { :scenario },
    name: if sequence.source is :scenario(name) { name } else { none },
    attempt: if sequence.source is :retest(attempt_id) { attempt_id } else { none },
    events: sequence.events.map(event => record.flow.event_name(event)),
    result: match outcome {
      none => :untested
      some(:correct) => :correct
      some(:wrong(_)) => :wrong
      some(:excused(_)) => :excused
    },
    order: mistake.map(it => record.order_id(it.order_number)),
    reported: mistake?.reported,
    at: mistake?.at,
  }
}
