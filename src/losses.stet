// What a flag says that its agent has lost. Their own screen and the managers' list both go by
// this.
import time
import ../share/booking { shortest_viewing }
import ../share/clock { Minute }
import ../share/listing { Span }
import ./access
import ./diary_rules { slots_of }
import ./key_day { Purpose, Slot }
import ./state { DayKey, Flag, State }

pub type LostKind = viewing | key_duty | viewing_then_duty | unknown

// An older flag may have been saved without the kind and the end, or even the start. `still_needed`
// has the times of the agent's other viewings and key duties at that home which overlap it.
pub data Loss {
  date: time.Date,
  start: Minute?,
  end: Minute?,
  kind: LostKind,
  still_needed: List<Span> = [],
}

pub fn losses_in(db: State, agent_id: Str, viewing_id: Str, flag: Flag) -> List<Loss> {
  claim result.is_empty() == (access.find_viewing(db, viewing_id)?.slot().agent_id == agent_id)
  claim every loss in result {
    if loss.still_needed.is_empty() { can_stay_away(db, agent_id, flag.home_id, loss) }
  }

  claim every loss in result {
    every span in loss.still_needed { is_own_time(db, agent_id, (loss.date, flag.home_id), span) }
  }

  if access.find_viewing(db, viewing_id)?.slot().agent_id == agent_id { return [] }
  recorded_in(flag)
    .map(loss => Loss { ..loss, still_needed: overlapping(db, agent_id, flag.home_id, loss) })
}

// What the agent last knew, and then what was taken from them, if that was at another time.
fn recorded_in(flag: Flag) -> List<Loss> {
  taken = Loss { date: flag.date, start: flag.start, end: flag.end, kind: kind_of(flag.purpose) }
  was = flag.was else return [taken]
  slot = was.duty.slot
  known = Loss { date: was.date, start: slot.start, end: slot.end, kind: kind_of(slot.purpose) }
  if is_known_to_differ(taken, known) { return [known, taken] }
  was_cancelled = known.kind is :viewing and taken.kind is :key_duty
  [if was_cancelled { Loss { ..known, kind: :viewing_then_duty } } else { known }]
}

fn kind_of(purpose: Purpose?) -> LostKind {
  match purpose {
    some(:viewing) => :viewing
    some(:key_duty) => :key_duty
    none => :unknown
  }
}

// A time that wasn't saved isn't taken for a different one.
fn is_known_to_differ(taken: Loss, known: Loss) -> Bool {
  taken.date != known.date
    or (taken.start is not none and taken.start != known.start)
    or (taken.end is not none and taken.end != known.end)
}

fn overlapping(db: State, agent_id: Str, home_id: Str, loss: Loss) -> List<Span> {
  slots_of(db.key_days.get((loss.date, Text(home_id))))
    .filter(slot => slot.agent_id == agent_id and overlaps(slot, loss))
    .map(slot => Span { start: slot.start, end: slot.end })
}

// With no start saved, it could have been at any time of that day. With no end, it's still known to
// have lasted as long as the shortest viewing.
fn overlaps(slot: Slot, loss: Loss) -> Bool {
  start = loss.start else return true
  start < slot.end and slot.start < (loss.end else Int(start) + shortest_viewing)
}

// The agent has no viewing or key duty at that home in any minute of what they lost. With no end
// saved, that's its first minute, and with no start, the whole day.
pub spec fn can_stay_away(db: State, agent_id: Str, home_id: Str, loss: Loss) -> Bool {
  every slot in slots_of(db.key_days.row((loss.date, home_id))) {
    slot.agent_id != agent_id
      or (loss.start is some(start)
        and (every minute in slot.start..slot.end {
          minute < start or (loss.end else start + 1) <= minute
        }))
  }
}

spec fn is_own_time(db: State, agent_id: Str, key: DayKey, span: Span) -> Bool {
  any slot in slots_of(db.key_days.row(key)) {
    slot.agent_id == agent_id and slot.start == span.start and slot.end == span.end
  }
}
