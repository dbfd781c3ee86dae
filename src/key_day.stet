// One key's day: who has it when, and how it gets from each of them to the next. There's no clock
// or store in here. replanning.stet changes a day.
import ../share/clock { Minute }
import ../share/instructions { Round }
import ../share/listing { Span, Travel, Wait }

// The home's figures that the day was planned with.
pub data Terms { travel: Travel, longest_wait: Wait }

// A key duty is what's left of a cancelled viewing when the key still has to pass through its
// agent's hands.
pub type Purpose = viewing | key_duty

// A slot lasts longer than the longest wait. So taking one out never makes a new doorstep handover,
// and never keeps another agent for longer than they'd planned. Each of a round's slots has its
// own copy of `round`, so that a key's day can be read by itself.
pub data Slot {
  id: Text,
  agent_id: Text,
  start: Minute,
  end: Minute,
  purpose: Purpose = :viewing,
  round: Round? = none,
} where 6 * 60 <= start and start + 20 <= end <= 22 * 60

// The slot with its round's new times, if those are among these.
pub fn Slot.retimed(self, rounds: [Round]) -> Slot {
  claim result == Slot { ..self, round: result.round } and result.round?.id == @round?.id

  Slot { ..self, round: rounds.first_where(round => @round?.id == round.id) else @round }
}

// When the key leaves the office for this slot, unless it comes by the door.
pub fn Terms.leaves(self, slot: Slot) -> Int {
  if slot.round is some(round) { round.leaves } else { slot.start - @travel }
}

// When it's back there, unless it goes by the door.
pub fn Terms.back(self, slot: Slot) -> Int {
  if slot.round is some(round) { round.back } else { slot.end + @travel }
}

// A round gets no key to its door, or home from it, sooner than a trip of its own would.
pub fn Terms.has_time_to_carry(self, slot: Slot) -> Bool {
  @leaves(slot) <= slot.start - @travel and slot.end + @travel <= @back(slot)
}

pub type Route = office | door

// How the key gets from one slot to the next, or none if it can't.
pub fn Terms.route(self, earlier: Slot, later: Slot) -> Route? {
  spec has_time_for_office = (earlier.round?.back else earlier.end + @travel)
    <= (later.round?.leaves else later.start - @travel)
  claim (result == :office) == has_time_for_office
  claim (result == :door)
    == (not has_time_for_office
      and earlier.round is none
      and later.round is none
      and earlier.end <= later.start <= earlier.end + @longest_wait)

  if @back(earlier) <= @leaves(later) { return :office }
  if earlier.round is not none or later.round is not none { return none }
  gap: Int = later.start - earlier.end
  if 0 <= gap <= @longest_wait { :door } else { none }
}

// The position of the first slot that the key can't reach from the one before it.
pub fn Terms.first_unreachable(self, slots: [Slot]) -> Int? {
  claim (result is none)
    == (every i in 1..slots.size { @route(slots[i - 1], slots[i]) is not none })
  claim if result is some(i) {
    1 <= i < slots.size and @route(slots[i - 1], slots[i]) is none
  }

  for i in 1..slots.size {
    if @route(slots[i - 1], slots[i]) is none { return i }
  }

  none
}

// This is the brief's rule. A day that breaks it can't be made, so it can't be saved either.
pub data KeyDay { terms: Terms, slots: List<Slot> = [] }
  where terms.first_unreachable(slots) is none and slots.all(slot => terms.has_time_to_carry(slot))

// The key changes hands with another agent at the door, or with nobody at the office.
pub data Handover { at: Minute, agent_id: Text? = none }

pub fn KeyDay.position(self, id: Str) -> Size? { @slots.find_where(slot => slot.id == id) }

fn KeyDay.comes_from_door(self, i: Int) -> Bool {
  1 <= i < @slots.size and @terms.route(@slots[i - 1], @slots[i]) == :door
}

// Where a slot's agent gets the key.
pub fn KeyDay.collect(self, i: Size) -> Handover {
  require i < @slots.size

  slot = @slots[i]
  if @comes_from_door(i) {
    return Handover { at: slot.start, agent_id: @slots[i - 1].agent_id }
  }

  Handover { at: @terms.leaves(slot) }
}

// Where they leave it.
pub fn KeyDay.give(self, i: Size) -> Handover {
  require i < @slots.size

  if not @comes_from_door(i + 1) { return Handover { at: @terms.back(@slots[i]) } }
  Handover { at: @slots[i + 1].start, agent_id: @slots[i + 1].agent_id }
}

// All that one slot asks of its agent.
pub data Duty { slot: Slot, collect: Handover, give: Handover }

pub fn KeyDay.duty(self, i: Size) -> Duty {
  require i < @slots.size

  Duty { slot: @slots[i], collect: @collect(i), give: @give(i) }
}

pub fn KeyDay.duties(self) -> List<Duty> {
  claim result.size == @slots.size
  claim every i in 0..@slots.size {
    result[i] == Duty { slot: @slots[i], collect: @collect(i), give: @give(i) }
  }

  List.filled_by(@slots.size, i => @duty(i))
}

// From this minute someone is travelling or waiting for the slot's sake.
pub fn KeyDay.under_way_from(self, i: Size) -> Minute {
  require i < @slots.size

  if @comes_from_door(i) { @slots[i - 1].end } else { @collect(i).at }
}

// `now` counts minutes from the day's own midnight, so it's negative for a day that's still to
// come.
pub fn KeyDay.is_under_way(self, i: Size, now: Int) -> Bool {
  i < @slots.size and @under_way_from(i) <= now
}

// When a slot's agent is away from the office, with or without the key.
pub fn KeyDay.outing(self, i: Size) -> Span {
  require i < @slots.size

  // The agent is out for the viewing, the trips each way, and any wait for whoever has the key
  // next. On a round, they're out for all of it.
  spec give = @give(i)
  claim result.start == (@slots[i].round?.leaves else @slots[i].start - @terms.travel)
  claim result.end == if give.agent_id is none { give.at } else { give.at + @terms.travel }

  slot = @slots[i]
  end = if @comes_from_door(i + 1) {
    @slots[i + 1].start + @terms.travel
  } else {
    @terms.back(slot)
  }

  Span { start: @terms.leaves(slot), end }
}

// ## What the instructions promise

// Each agent has the key for all of their viewing, and time to carry it there and back.
pub proof fn key_is_there(day: KeyDay, i: Size) {
  require i < day.slots.size

  spec (slot, collect, give) = (day.slots[i], day.collect(i), day.give(i))
  claim collect.at + (if collect.agent_id is none { day.terms.travel } else { 0 }) <= slot.start
  claim slot.end + (if give.agent_id is none { day.terms.travel } else { 0 }) <= give.at

  // Nobody waits at the door for longer than the manager allows.
  claim if give.agent_id is not none { give.at <= slot.end + day.terms.longest_wait }
}

// Either two agents are told to meet each other at the same minute, or the key is back at the
// office before it's fetched again.
pub proof fn instructions_agree(day: KeyDay, i: Size) {
  require i + 1 < day.slots.size

  spec (give, collect) = (day.give(i), day.collect(i + 1))
  claim if give.agent_id is none {
    collect.agent_id is none and give.at <= collect.at
  } else {
    give.agent_id == day.slots[i + 1].agent_id
      and collect.agent_id == day.slots[i].agent_id
      and give.at == collect.at
  }
}

// No two slots have the key at once, whether or not they're next to each other.
pub proof fn one_holder_at_a_time(day: KeyDay, i: Size, j: Size) {
  require i < j < day.slots.size
  claim day.give(i).at <= day.collect(j).at

  if i + 1 < j { one_holder_at_a_time(day, i, j - 1) }
}

// A round has each of its keys from the office and back to it. Everyone else gets that key and
// passes it on by the time the round leaves, or else from the time that it's back.
pub proof fn round_keeps_its_key(day: KeyDay, i: Size, round: Round, j: Size) {
  require i < day.slots.size and day.slots[i].round == round
  require j < day.slots.size and j != i
  claim day.collect(i) == Handover { at: round.leaves }
    and day.give(i) == Handover { at: round.back }
  claim day.collect(j).at < day.give(j).at
  claim day.give(j).at <= round.leaves or round.back <= day.collect(j).at

  one_holder_at_a_time(day, min(i, j), max(i, j))
}

// Slots that are near enough for the doorstep have nothing between them. So if a slot goes, or
// moves away, those on either side of it don't get a doorstep handover with each other.
pub proof fn only_neighbours_meet(day: KeyDay, i: Size, j: Size) {
  require i + 1 < j < day.slots.size
  claim day.terms.route(day.slots[i], day.slots[j]) != :door

  slots_are_in_order(day, i + 1, j)
}

pub proof fn key_sleeps_at_the_office(day: KeyDay) {
  require not day.slots.is_empty()
  claim day.collect(0).agent_id is none and day.give(day.slots.size - 1).agent_id is none
}

// Each outing in `changed` lies within one that its agent already had.
pub spec fn asks_no_more(day: KeyDay, changed: KeyDay) -> Bool {
  every i in 0..changed.slots.size {
    any j in 0..day.slots.size { is_within(changed, i, day, j) }
  }
}

spec fn is_within(changed: KeyDay, i: Size, day: KeyDay, j: Size) -> Bool {
  require i < changed.slots.size, j < day.slots.size

  changed.slots[i].agent_id == day.slots[j].agent_id
    and changed.slots[i].round == day.slots[j].round
    and day.outing(j).start <= changed.outing(i).start
    and changed.outing(i).end <= day.outing(j).end
}

// Taking slots out of a day never keeps anyone else out for longer.
pub proof fn fewer_slots_ask_no_more(day: KeyDay, fewer: KeyDay) {
  require fewer.terms == day.terms
  require every slot in fewer.slots { day.slots.any(it => is_same_trip(it, slot)) }
  claim asks_no_more(day, fewer)

  prove every i in 0..fewer.slots.size {
    any j in 0..day.slots.size { is_within(fewer, i, day, j) }
  } by {
    if day.slots.find_where(it => is_same_trip(it, fewer.slots[i])) is some(j) {
      if fewer.comes_from_door(i + 1)
          and day.slots.find_where(it => is_same_trip(it, fewer.slots[i + 1])) is some(k) {
        if k < j { slots_are_in_order(day, k, j) }
        if j + 1 < k { slots_are_in_order(day, j + 1, k) }
        prove k == j + 1
      }

      prove is_within(fewer, i, day, j)
    }
  }
}

pub spec fn is_same_trip(one: Slot, other: Slot) -> Bool {
  one.agent_id == other.agent_id
    and one.start == other.start
    and one.end == other.end
    and one.round == other.round
}

pub proof fn slots_are_in_order(day: KeyDay, i: Size, j: Size) {
  require i < j < day.slots.size
  claim day.slots[i].end <= day.slots[j].start

  if i + 1 < j { slots_are_in_order(day, i, j - 1) }
}
