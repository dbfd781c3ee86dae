// A round is saved a home at a time. These are the steps which prove that the whole change is then
// as sound as each part. As in fairness.stet, nothing here runs or is trusted.
import server/backend { Tx }
import ./access { Placed, is_on_day }
import ./fairness
import ./soundness { has_same_flag, is_sound, is_step }
import ./state { DayKey, State }

// The first `done` of these viewings have been saved, and the other homes are as they were.
pub spec fn is_partway(before: State, after: State, tx: Tx, viewings: [Placed], done: Int) -> Bool {
  is_sound(before, after, tx)
    and (every i, viewing in viewings {
      every key: DayKey {
        if key.1 == viewing.home_id {
          i < done or after.key_days.row(key) == before.key_days.row(key)
        } else {
          not is_on_day(after, viewing.slot().id, key)
        }
      }
    })
}

pub proof fn next_viewing(
  before: State,
  between: State,
  after: State,
  tx: Tx,
  viewings: [Placed],
  done: Size,
) {
  require done < viewings.size and access.are_placed_apart(before, viewings)
  require is_partway(before, between, tx, viewings, done)
  require is_step(between, after, tx, viewings[done].home_id, viewings[done].slot().id)
  claim is_partway(before, after, tx, viewings, done + 1)

  // The user's flags on the other viewings aren't touched.
  claim every i, viewing in viewings {
    i == done or has_same_flag(between, after, (tx.user_id, viewing.slot().id))
  }

  fairness.steps_add_up(before, between, after, tx)
  prove every i, viewing in viewings { i == done or viewing.slot().id != viewings[done].slot().id }
}

pub spec fn is_at_no_other_home(db: State, viewing: Placed) -> Bool {
  every key: DayKey {
    key.1 == viewing.home_id or not is_on_day(db, viewing.slot().id, key)
  }
}

// The change hasn't touched this viewing's home, or the user's flag on it.
pub spec fn leaves_alone(before: State, after: State, user_id: Str, viewing: Placed) -> Bool {
  is_at_no_other_home(after, viewing)
    and has_same_flag(before, after, (user_id, viewing.slot().id))
    and (every key: DayKey {
      key.1 != viewing.home_id or after.key_days.row(key) == before.key_days.row(key)
    })
}
