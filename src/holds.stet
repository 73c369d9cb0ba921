// A hold is a collector's claim on a piece of work. It lapses, so that work which was abandoned
// goes back to the others.
import error

pub const hold_time = 48h

pub data Hold { collector: Text, until: Moment }

// Returns who has the work now, if anyone does.
pub fn holder(hold: Hold?, now: Moment) -> Text? {
  claim if hold is some(held) and now < held.until {
    result == held.collector
  } else {
    result is none
  }

  Hold { collector, until } = try hold
  if now < until { collector } else { none }
}

pub fn is_free_for(hold: Hold?, collector: Str, now: Moment) -> Bool {
  claim result == (holder(hold, now) is none or holder(hold, now) == collector)

  current = holder(hold, now) else return true
  current == collector
}

// Taking work that you already hold renews it.
pub fn take_or_renew(hold: Hold?, collector: Str, now: Moment) -> Hold {
  claim fails == (hold is some(held) and held.collector != collector and now < held.until)
  claim if succeeds { result.collector == collector and result.until == now + 48h }

  if not is_free_for(hold, collector, now) {
    fail error.conflict("Another collector has claimed this.", code: "already_claimed")
  }

  Hold { collector, until: now + hold_time }
}

// Whether a change left a hold alone, ended it, or gave it to `collector` for the full time.
pub fn is_fair_change(was: Hold?, hold: Hold?, collector: Str, now: Moment) -> Bool {
  claim if hold is some(held) and hold != was {
    result == (held.collector == collector and held.until == now + 48h)
  }

  held = hold else return true
  hold == was or (held.collector == collector and held.until == now + hold_time)
}

pub fn check_held(hold: Hold?, collector: Str, now: Moment) {
  if holder(hold, now) != collector {
    fail error.conflict("You don't have a current claim on this.", code: "not_claimed")
  }
}
