// Where one transition stands in an attempt, and how each answer changes that.
import ./orders { OrderKind }

// What the coverage report shows. One wrong answer makes a transition wrong for good.
pub type Result = untested | correct | wrong

// While a transition `needs_test`, an order that covers new ground still has to send it. That's
// so if it's `provisional`, which is right only in orders whose ground is sent again, or `excused`,
// which is optional and wrong only in sequences and replays. (An older release could also leave a
// required transition `excused`, if a sequence failed on it while it was provisional.)
//
// A strike is a wrong answer that counts toward giving a transition up. After two it's impassable,
// and no more orders are steered through it.
pub table Standing     | result: Result | needs_test: Bool | strikes: Int {
  untested             | :untested      | true             | 0
  provisional          | :correct       | true             | 0
  correct              | :correct       | false            | 0
  excused              | :wrong         | true             | 0
  wrong_without_strike | :wrong         | false            | 0
  wrong_with_strike    | :wrong         | false            | 1
  impassable           | :wrong         | false            | 2
}

// Whether an order's right answers are provisional: they show in the coverage, but their ground is
// sent again. A sequence can stop, or take an optional transition, before the harm of its notices
// shows. So can its replays, which aren't told from the attempt's other replays.
pub table is_provisional(kind: OrderKind, attempt_has_sequences: Bool) -> Bool {
  :sequence   | _     => true
  :replay     | true  => true
  :replay     | false => false
  :new_ground | _     => false
}

pub table after_right_answer(was: Standing, is_provisional: Bool) -> Standing {
  :untested                 | true  => :provisional
  :untested or :provisional | false => :correct
  :excused                  | false => :wrong_without_strike
  _                         | _     => was
}

// An order that covers new ground always gives a strike. Any other order leaves an optional
// transition as much in need of a test as it was. On a required one, a sequence gives no strike,
// and a replay gives one only for the first wrong answer there.
pub table after_wrong_answer(was: Standing, kind: OrderKind, is_required: Bool) -> Standing {
  :wrong_with_strike or :impassable     | :new_ground | _     => :impassable
  _                                     | :new_ground | _     => :wrong_with_strike
  :wrong_with_strike or :impassable     | _           | _     => was
  :untested or :provisional or :excused | _           | false => :excused
  :correct or :wrong_without_strike     | _           | false => :wrong_without_strike
  _                                     | :sequence   | true  => :wrong_without_strike
  :untested or :provisional or :correct | :replay     | true  => :wrong_with_strike
  :excused or :wrong_without_strike     | :replay     | true  => was
}
