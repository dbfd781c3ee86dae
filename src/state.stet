// What the server saves, and the rules that it follows. Rows are held in memory, and each change is
// synced to a log on disk before the reply is sent.
import time
import server/members
import server/private_rows { Private }
import server/saved_state
import server/store
import ../share/booking { Buyer }
import ../share/clock { Minute }
import ../share/listing { Listing }
import ./buyer_rules { are_buyers_in_place, is_buyer_in_place }
import ./diary_rules { slots_of }
import ./fairness
import ./key_day { Duty, KeyDay, Purpose, Terms }
import ./office
import ./outings { are_agents_free }
import ./roles { Role }
import ./round_rules { round_ids }

// A form shows the message that follows each `where`.
pub type UserName = Text
  where not it.is_blank() and it.char_count() <= 100, "Enter a name of up to 100 characters."

pub type Phone = Text where it.char_count() <= 30, "Enter a number of up to 30 characters."

pub data Home { listing: Listing, is_on_market: Bool = true }

pub fn Home.terms(self) -> Terms {
  Terms { travel: @listing.travel, longest_wait: @listing.longest_wait }
}

// Only `details` is sent to a page, or taken from one.
pub data SavedBuyer { details: Buyer }

pub type DayKey = (time.Date, Text)  // a date, and a home's id

pub data DayIndexes {
  slot: store.Index<Text>,
  agent: store.Index<(Text, time.Date)>,
  round: store.Index<Text>,
}

pub DayIndexes is store.Indexes<DayKey, KeyDay> {
  fn add_keys(edit self, key: DayKey, day: KeyDay) {
    // By this a proof knows that a slot which is found by its id is on no other day.
    claim every id: Text {
      @slot.has(id) == (old @slot.has(id) or day.slots.any(it => it.id == id))
    }

    for slot in day.slots {
      @slot.add_unique(slot.id)
      @agent.add((slot.agent_id, key.0))
      if slot.round is some(round) { @round.add(round.id) }
    }
  }
}

pub data DatedDuty { date: time.Date, duty: Duty }

// A change that an agent hasn't acknowledged. `date`, `start`, `end` and `purpose` are those of
// the duty that was last redrawn for them. Older flags lack the last two, or the last three. `was`
// is what they knew before the first such change, if anything.
pub data Flag {
  date: time.Date,
  start: Minute? = none,
  end: Minute? = none,
  purpose: Purpose? = none,
  home_id: Text,
  was: DatedDuty?,
  cause: Text,
  revision: Text,
}

pub Flag is store.Row {
  version = 2

  fn upgrade(take old: FlagV1) -> Flag {
    FlagV1 { date, home_id, was, cause, revision } = take old
    Flag { date, home_id, was: was.map(duty => DatedDuty { date, duty }), cause, revision }
  }
}

data FlagV1 { date: time.Date, home_id: Text, was: Duty?, cause: Text, revision: Text }

pub FlagV1 is store.Row

pub type State {
  pub time_zone: Text = "Europe/London",

  // By user id. Show these to others, and not email addresses.
  pub names: store.Table<Text, UserName> = store.Table(),
  pub phones: store.Table<Text, Phone> = store.Table(),  // by user id
  pub homes: store.Table<Text, Home> = store.Table(),    // by id

  // Handovers aren't saved. They're worked out from the day, so they can't fall out of step with
  // it.
  pub key_days: store.Table<DayKey, KeyDay, store.InMemory, DayIndexes> = store.Table(),

  // By viewing id. Each belongs to the viewing's agent.
  pub buyers: store.Table<Text, Private<SavedBuyer>> = store.Table(),
  pub flags: store.Table<(Text, Text), Flag> = store.Table(),  // by agent's id and viewing's id
}

pub State is store.Tables

pub const database = saved_state.Database<State>.new()

// Users sign in with an email address that they've shown is theirs. Their session is in a cookie.
pub const store_options: saved_state.Options = saved_state.Options {
  members: members.Options {
    token_transport: :cookie,
    names: :confirmed_emails,
    top_role: Role.manager.rank(),  // so that a manager who leaves can be removed by another
  },
}

pub State is saved_state.Stored {
  keeps_members = true
  keeps_jobs = true
  staff_role = Role.manager.rank()  // The lowest rank for an export that takes `Staff`.

  // This runs after every change, whichever mutation or job made it. If a rule is broken, nothing
  // is saved. A rule with a `proved require` is also proved for every mutation.
  fn rules(before: State, after: State, edit tx: saved_state.Tx) {
    State { time_zone, names, phones, homes, key_days, buyers, flags } = after
    is_manager = tx.role >= Role.manager.rank()

    only_own_name = names.all_changes(before.names, (member_id, _, _) => member_id == tx.user_id)
    kept_only_own_name =
      tx.keeps_rule("only a manager can set someone else's name", only_own_name or is_manager)
    proved require kept_only_own_name

    only_own_phone = phones.all_changes(before.phones, (member_id, _, _) => member_id == tx.user_id)
    kept_only_own_phone = tx.keeps_rule("nobody sets someone else's phone number", only_own_phone)
    proved require kept_only_own_phone

    manager_lists = homes.all_changes(before.homes, (_, _, _) => is_manager)
    kept_manager_lists = tx.keeps_rule("only a manager lists or changes a home", manager_lists)
    proved require kept_manager_lists

    manager_sets_clock = is_manager or time_zone == before.time_zone
    kept_manager_sets_clock = tx.keeps_rule("only a manager sets the time zone", manager_sets_clock)
    proved require kept_manager_sets_clock

    only_own_viewings = key_days.all_changes(before.key_days, (_, was, day) => {
      diary_rules.leaves_others_alone(slots_of(was), slots_of(day), tx.user_id, is_manager)
    })

    kept_only_own_viewings =
      tx.keeps_rule("only its agent reserves, moves or cancels a viewing", only_own_viewings)
    proved require kept_only_own_viewings

    homes_exist = key_days.all_changes(before.key_days, (key, _, _) => homes.has(key.1))
    tx.guard_rule("a key's day belongs to a listed home", homes_exist)

    within_hours = key_days.all_changes(before.key_days, (key, was, day) => {
      diary_rules.new_times_are_open(slots_of(was), slots_of(day), homes.get(key.1), key.0)
    })

    kept_within_hours =
      tx.keeps_rule("a viewing is reserved only while its home is open", within_hours)
    proved require kept_within_hours

    leavers_are_avoided = key_days.all_changes(before.key_days, (_, was, day) => {
      diary_rules.arranges_nothing_with_leavers(slots_of(was), day, tx.members)
    })

    kept_leavers_are_avoided = tx.keeps_rule(
      "no reservation or move arranges a doorstep handover with a disabled account",
      leavers_are_avoided,
    )
    proved require kept_leavers_are_avoided

    terms_are_the_homes = key_days.all_changes(before.key_days, (key, was, changed) => {
      day = changed else return true
      day.terms == was?.terms
        or (homes.get(key.1) is some(home) and diary_rules.has_terms_of(day, home))
    })

    kept_terms_are_the_homes =
      tx.keeps_rule("a day is planned with its home's travel time and wait", terms_are_the_homes)
    proved require kept_terms_are_the_homes

    days_follow_homes = homes.all_changes(before.homes, (id, was, home) => {
      old_home = was else return true
      old_home.listing == home?.listing or days_fit(before, after, id, old_home.terms(), tx.now)
    })

    kept_days_follow_homes =
      tx.keeps_rule("what's still to come fits its home's new listing", days_follow_homes)
    proved require kept_days_follow_homes

    // The one exception is a key duty's collection from the office, which its agent may undo.
    past_is_kept = key_days.all_changes(before.key_days, (key, was, day) => {
      now = office.time_at(before, tx.now).on(key.0)
      diary_rules.agree_until(was, day, now, tx.user_id)
    })

    kept_past_is_kept =
      tx.keeps_rule("no handover is redrawn, or added, once its time has come", past_is_kept)
    proved require kept_past_is_kept

    // The rule above goes by the office's clock, so moving that could get round it.
    clock_is_steady = time_zone == before.time_zone or skips_no_handover(before, after, tx.now)
    tx.guard_rule("a change of time zone skips or replays no handover", clock_is_steady)

    given_in_time = key_days.all_changes(before.key_days, (key, was, day) => {
      now = office.time_at(before, tx.now).on(key.0)
      diary_rules.new_agents_can_get_there(slots_of(was), day, now)
    })

    kept_given_in_time =
      tx.keeps_rule("a viewing is given only to someone who can get there", given_in_time)
    proved require kept_given_in_time

    rounds_change_whole = key_days.all_changes(before.key_days, (_, was, day) => {
      round_ids(was, day).all(id => round_rules.changes_whole(before, after, id))
    })

    tx.guard_rule("a round is reserved, moved or given away whole", rounds_change_whole)

    rounds_are_timed = key_days.all_changes(before.key_days, (_, was, day) => {
      round_ids(was, day)
        .all(id => round_rules.has_right_times(before, after, id, office.time_at(before, tx.now)))
    })

    tx.guard_rule(
      "a round's times follow its viewings until it leaves, and then stand",
      rounds_are_timed,
    )

    changes_are_flagged = key_days.all_changes(before.key_days, (_, was, day) => {
      diary_rules.is_news_flagged(before, after, was, day, tx.user_id)
    })

    kept_changes_are_flagged =
      tx.keeps_rule("anyone whose handover changes has it flagged", changes_are_flagged)
    proved require kept_changes_are_flagged

    flags_are_news = flags.all_changes(before.flags, (key, unread, raised) => {
      flag = raised else return true
      diary_rules.is_flag_news(before, after, key, unread, flag)
    })

    kept_flags_are_news = tx.keeps_rule(
      "a flag is only written for a change, and keeps what was last known",
      flags_are_news,
    )
    proved require kept_flags_are_news

    only_own_flags =
      flags.all_changes(before.flags, (key, _, flag) => flag is not none or key.0 == tx.user_id)
    kept_only_own_flags =
      tx.keeps_rule("nobody acknowledges a change for someone else", only_own_flags)
    proved require kept_only_own_flags

    only_own_buyers = is_manager
      or (buyers.all_old_rows(before.buyers, row => row.owner == tx.user_id)
        and buyers.all_new_values(before.buyers, row => row.owner, id => id == tx.user_id))
    tx.guard_rule("an agent can't change another's buyer", only_own_buyers)

    // The `if` leaves out the tests that break a rule on purpose.
    if not tx.skips_proof {
      proved require if are_agents_free(before) { are_agents_free(after) }
      proved require if are_buyers_in_place(before) { are_buyers_in_place(after) }
      proved require if are_buyers_in_place(before) { only_own_buyers }
    }
  }

  // This runs after every change too, and on all the rows that another release has saved.
  fn invariants(before: State, after: State, edit checks: saved_state.Checks) {
    State { key_days, buyers, .. } = after

    agents_are_free = key_days.all_changes(before.key_days, (key, _, changed) => {
      day = changed else return true
      outings.first_clash(day, outings.elsewhere(after, key.0, key.1)) is none
    })

    checks.guard_rule("no agent is needed for two homes at once", agents_are_free)

    rounds_are_trips = key_days.all_changes(before.key_days, (_, was, day) => {
      round_ids(was, day).all(id => round_rules.is_one_trip(after, id))
    })

    checks.guard_rule("a round is one agent's trip, with time for each drive", rounds_are_trips)

    // The tie can be broken from either table.
    buyers_follow = buyers.all_changes(before.buyers, (id, _, _) => is_buyer_in_place(after, id))
      and key_days.all_changes(before.key_days, (_, was, day) => {
        (slots_of(was) + slots_of(day)).all(slot => is_buyer_in_place(after, slot.id))
      })

    checks.guard_rule(
      "a buyer is saved for each viewing, under its agent, and for nothing else",
      buyers_follow,
    )
  }
}

// Whether each of the days that the home had, from today on, fits its listing now.
fn days_fit(before: State, after: State, home_id: Str, old_terms: Terms, now: Moment) -> Bool {
  claim if fairness.are_days_fitted(before, after, home_id, old_terms, now) { result }

  clock = office.time_at(before, now)
  before.key_days.all().from(clock.date).keys().all(key => {
    if key.1 != home_id { return true }
    day = after.key_days.get(key) else return true
    after.homes.get(home_id) is some(home)
      and diary_rules.fits_listing(day, home, old_terms, key.0, clock.on(key.0))
  })
}

// Whether the same handovers have happened by the office's old clock and by its new one.
fn skips_no_handover(before: State, after: State, now: Moment) -> Bool {
  (was, clock) = (office.time_at(before, now), office.time_at(after, now))
  first_date = if was.date < clock.date { was.date } else { clock.date }
  after.key_days.all().from(first_date).to_list().all(((key, day)) => {
    minutes = day.duties().flat_map(duty => [duty.collect.at, duty.give.at])
    minutes.all(minute => (minute <= was.on(key.0)) == (minute <= clock.on(key.0)))
  })
}
