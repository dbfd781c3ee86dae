// Decides whether a change to one home's day can be made, and says why not in an agent's words. The
// times that the page offers come from here too, so it offers just what the server would accept.
import calls
import time
import server/members { Members }
import ../share/booking { Appointment, days_ahead }
import ../share/clock { date_text, span_text, time_text }
import ../share/instructions { Round }
import ../share/listing { Span }
import ./access
import ./account { is_disabled, name_of }
import ./diary_rules
import ./key_day { Handover, KeyDay, Slot, Terms }
import ./office { OfficeTime }
import ./outings { Outing }
import ./replanning { Conflict }
import ./state { Home, State }
import ./takers

pub data Planner {
  user_id: Text,
  date: time.Date,
  home_id: Text,
  home: Home,
  day: KeyDay,
  now: OfficeTime,
  elsewhere: List<Outing>,
}

pub fn Planner.new(db: State, user_id: Str, home_id: Str, date: time.Date, now: Moment) -> Planner {
  claim if succeeds {
    result.user_id == user_id
      and result.date == date
      and office.time_in(db.time_zone, now) == result.now
      and db.homes.row(home_id) == result.home
      and result.day
        == (db.key_days.row((date, home_id)) else KeyDay { terms: result.home.terms() })
  }

  claim if succeeds {
    every day: KeyDay {
      if outings.has_no_clash(day, result.elsewhere) { outings.is_free(db, (date, home_id), day) }
    }
  }

  home = access.home(db, home_id)
  Planner {
    user_id,
    date,
    home_id,
    day: db.key_days.get((date, home_id)) else KeyDay { terms: home.terms() },
    home,
    now: office.time_at(db, now),
    elsewhere: outings.elsewhere(db, date, home_id),
  }
}

// The day with the user's viewing at this time, whether it's new or is being moved.
pub fn Planner.with_viewing(
  self,
  db: State,
  accounts: Members,
  id: Str,
  wanted: Appointment,
  round: Round? = none,
) -> KeyDay {
  claim if succeeds { @keeps_the_rest(result, id) }
  claim if succeeds {
    viewing = Slot { id, agent_id: @user_id, start: wanted.start, end: wanted.end(), round }
    result.slots.has(viewing)
      and (result == @day
        or (every slot in result.slots {
          slot.id != id or (slot == viewing and not @day.slots.has(slot))
        }))
  }

  claim if succeeds {
    diary_rules.new_times_are_open(@day.slots, result.slots, @home, @date)
  }

  claim if succeeds { result == @day or outings.has_no_clash(result, @elsewhere) }
  claim if succeeds {
    diary_rules.arranges_nothing_with_leavers(@day.slots, result, accounts)
  }

  (start, end) = (wanted.start, wanted.end())
  @check_bookable(start, end)
  viewing = Slot { id, agent_id: @user_id, start, end, round }
  if @day.slots.has(viewing) {
    check_meets_no_leaver(db, accounts, @day, id)
    return @day
  }

  day = replanning.reserve(@day, viewing, @now.on(@date)) catch conflict {
    reason = @explain(db, conflict, id, @day.terms)
    fail calls.invalid(if round is none { reason } else { @naming_home(reason) })
  }

  check_meets_no_leaver(db, accounts, day, id)
  @check_agents_are_free(db, day)
  day
}

// The day that a viewing leaves behind when it moves to another.
pub fn Planner.without_viewing(self, db: State, id: Str) -> KeyDay {
  claim if succeeds {
    @keeps_the_rest(result, id) and result.slots.all(slot => slot.id != id)
  }

  claim if succeeds { key_day.asks_no_more(@day, result) }

  replanning.remove(@day, id, @now.on(@date)) catch conflict {
    fail calls.invalid(@explain(db, conflict, id, @day.terms))
  }
}

pub fn Planner.with_agent(self, db: State, id: Str, agent_id: Str) -> KeyDay {
  claim if succeeds { @keeps_the_rest(result, id) }
  claim if succeeds { result == @day or outings.has_no_clash(result, @elsewhere) }
  claim if succeeds {
    diary_rules.new_agents_can_get_there(@day.slots, result, @now.on(@date))
  }

  claim if succeeds and @day.position(id) is some(i) {
    given = Slot { ..@day.slots[i], agent_id }
    (given.purpose is :key_duty or result.slots.has(given))
      and (every slot in result.slots { slot == given or replanning.is_another(slot, @day, i) })
      and (result == @day) == (given == @day.slots[i])
  }

  position = @day.position(id) else panic("the viewing was found on this day")
  if @day.slots[position].agent_id == agent_id { return @day }
  day = replanning.reassign(@day, position, agent_id, @now.on(@date)) catch conflict {
    fail calls.invalid(@explain(db, conflict, id, @day.terms))
  }

  // No two slots start together, so the old agent's has gone.
  prove every j in 0..@day.slots.size {
    j == position or @day.slots[j] != @day.slots[position]
  } by {
    if j < position { key_day.slots_are_in_order(@day, j, position) }
    if position < j { key_day.slots_are_in_order(@day, position, j) }
  }

  @check_can_get_there(db, day, id)
  @check_agents_are_free(db, day)
  day
}

// The day once another viewing on this one's round has been cancelled.
pub fn Planner.with_shorter_round(self, db: State, position: Size, round: Round?) -> KeyDay {
  claim if succeeds {
    result.terms == @day.terms
      and replanning.has_same_past(@day, result, @now.on(@date))
      and outings.has_no_clash(result, @elsewhere)
  }

  claim if succeeds {
    result.slots.size == @day.slots.size
      and (every i, slot in @day.slots {
        result.slots[i] == if i == position { Slot { ..slot, round } } else { slot }
      })
  }

  day = replanning.shorten(@day, position, round, @now.on(@date))
  @check_agents_are_free(db, day)
  day
}

// Apart from the slot with this id, all that has changed is that key duties may have lapsed.
spec fn Planner.keeps_the_rest(self, day: KeyDay, id: Str) -> Bool {
  day.terms == @day.terms
    and replanning.has_same_past(@day, day, @now.on(@date))
    and replanning.keeps_other_viewings(@day, day, id)
    and (every slot in day.slots { slot.id == id or @day.slots.has(slot) })
}

// The day's viewing hours, if viewings can be reserved for it at all.
pub fn Planner.bookable_hours(self) -> Span {
  if not @home.is_on_market { fail calls.invalid("This home is off the market.") }
  if @date < @now.date { fail calls.invalid("That day has already passed.") }
  if time.days_between(@now.date, @date) > days_ahead {
    fail calls.invalid("Viewings can be reserved up to {days_ahead} days ahead.")
  }

  @home.listing.hours_on(@date)
    else fail calls.invalid("This home has no viewing hours on {date_text(@date)}.")
}

// A round has several homes, so a refusal says which is in the way.
pub fn Planner.naming_home(self, reason: Str) -> Text { "{@home.listing.address}: {reason}" }

pub fn Planner.check_bookable(self, start: Int, end: Int) {
  hours = @bookable_hours()
  if start <= @now.on(@date) { fail calls.invalid("That time has already passed.") }
  if start < hours.start or hours.end < end {
    fail calls.invalid("That day's viewing hours are {span_text(hours.start, hours.end)}.")
  }
}

// Nobody would be at the door for a handover with a disabled account.
fn check_meets_no_leaver(db: State, accounts: Members, day: KeyDay, id: Str) {
  claim succeeds == every i, slot in day.slots {
    slot.id != id or diary_rules.meets_no_leaver(day.duty(i), accounts)
  }

  for i, slot in day.slots {
    if slot.id != id { continue }
    check_can_come(db, accounts, day.collect(i))
    check_can_come(db, accounts, day.give(i))
  }
}

fn check_can_come(db: State, accounts: Members, handover: Handover) {
  if handover.agent_id is some(other) and is_disabled(accounts, other) {
    fail calls.invalid(
      "That needs a doorstep handover with {name_of(db, other)}, whose account is disabled."
    )
  }
}

// This is asked of someone who is given a slot. An agent who reserves knows where they are.
fn Planner.check_can_get_there(self, db: State, day: KeyDay, id: Str) {
  claim succeeds == every i, slot in day.slots {
    slot.id != id or diary_rules.can_get_there(day, i, @now.on(@date))
  }

  for i, slot in day.slots {
    if slot.id != id or takers.in_time(day, i, @now.on(@date)).has(slot.agent_id) { continue }
    fail calls.invalid(
      "It's too late for {name_of(db, slot.agent_id)} to get there. They'd have had to leave the office at {time_text(day.outing(i).start)}."
    )
  }
}

pub fn Planner.check_agents_are_free(self, db: State, day: KeyDay) {
  claim if succeeds { outings.has_no_clash(day, @elsewhere) }

  clash = outings.first_clash(day, @elsewhere) else return
  who = if clash.agent_id == @user_id { "You" } else { name_of(db, clash.agent_id) }
  address = access.home(db, clash.home_id).listing.address
  busy = span_text(clash.span.start, clash.span.end)
  trip = if clash.round_id is none { "trip to" } else { "round that goes to" }
  fail calls.invalid(
    "{who} would be needed in two places. The {trip} {address} takes {busy}, counting travel."
  )
}

// `id` is the viewing that's being reserved or changed, if any.
pub fn Planner.explain(self, db: State, conflict: Conflict, id: Str, terms: Terms) -> Text {
  match conflict {
    :too_late => "It's too late to get the key to the door by then."
    :overlap(earlier, later) => {
      other = if earlier.id == id { later } else { earlier }
      "The key is taken then, for {@describe(db, other, id)}."
    }
    :stranded(earlier, later) => {
      Terms { travel, longest_wait } = terms
      gap = "That leaves {later.start - earlier.end} minutes between {@describe(db, earlier, id)} and {@describe(db, later, id)}."
      "{gap} The key needs {2 * travel} to go through the office, or at most {longest_wait} to be handed over at the door."
    }
    :not_back(earlier, later) => {
      (back, leaves) = (time_text(terms.back(earlier)), time_text(terms.leaves(later)))
      "The key would be out until {back} for {@describe(db, earlier, id)}, and has to leave the office at {leaves} for {@describe(db, later, id)}. On a round, it isn't handed over at the door."
    }
  }
}

pub fn Planner.describe(self, db: State, slot: Slot, id: Str) -> Text {
  if slot.id == id { return "this viewing" }
  whose = if slot.agent_id == @user_id { "your" } else { "{name_of(db, slot.agent_id)}'s" }
  what = if slot.purpose is :viewing { "viewing" } else { "key duty" }
  "{whose} {span_text(slot.start, slot.end)} {what}"
}
