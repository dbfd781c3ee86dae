// A round's arithmetic: whether its agent can get from door to door, and when it leaves and is
// back. There's no clock or store in here.
import ../share/booking { shortest_drive }
import ../share/clock { Minute }
import ../share/instructions { Round }
import ../share/listing { Travel }

// When a round is at one home, and how far that is from the office.
pub data Door { start: Minute, end: Minute, travel: Travel } where start < end

// The position of the first door that the drive to is too short.
pub fn first_rushed(doors: [Door]) -> Int? {
  claim (result is none) == is_drivable(doors)
  claim if result is some(i) {
    1 <= i < doors.size and not can_reach(doors[i - 1], doors[i])
  }

  for i in 1..doors.size {
    (earlier, later) = (doors[i - 1], doors[i])
    if later.start < earlier.end + shortest_drive(earlier.travel, later.travel) { return i }
  }

  none
}

pub spec fn is_drivable(doors: [Door]) -> Bool {
  every i in 1..doors.size { can_reach(doors[i - 1], doors[i]) }
}

spec fn can_reach(earlier: Door, later: Door) -> Bool {
  drive = later.start - earlier.end
  5 <= drive and earlier.travel - later.travel <= drive and later.travel - earlier.travel <= drive
}

// A round is out for just as long as it takes to carry each key to its door and back.
pub fn round_for(id: Str, doors: [Door]) -> Round {
  require not doors.is_empty() and fits_in_a_day(doors)
  claim never panics
  claim result.id == id
  claim every door in doors {
    result.leaves <= door.start - door.travel and door.end + door.travel <= result.back
  }

  claim any door in doors { result.leaves == door.start - door.travel }
  claim any door in doors { result.back == door.end + door.travel }

  Round {
    id,
    leaves: doors.map(door => door.start - door.travel).min() else never,
    back: doors.map(door => door.end + door.travel).max() else never,
  }
}

fn fits_in_a_day(doors: [Door]) -> Bool {
  doors.all(door => door.travel <= door.start and door.end + door.travel <= 24 * 60)
}

// ## What follows

// It leaves for its first viewing, and comes back from its last.
pub proof fn ends_set_the_times(id: Str, doors: [Door]) {
  require not doors.is_empty() and fits_in_a_day(doors) and is_drivable(doors)

  spec (first, last) = (doors[0], doors[doors.size - 1])
  claim round_for(id, doors).leaves == first.start - first.travel
  claim round_for(id, doors).back == last.end + last.travel

  prove every i in 1..doors.size { can_reach(first, doors[i]) } by {
    any_door_can_be_skipped(doors, 0, i)
  }

  prove every i in 0..doors.size - 1 { can_reach(doors[i], last) } by {
    any_door_can_be_skipped(doors, i, doors.size - 1)
  }
}

// Whichever viewings are cancelled, there's still time for the drive between those that are left.
pub proof fn any_door_can_be_skipped(doors: [Door], i: Size, j: Size) {
  require is_drivable(doors) and i < j < doors.size
  claim can_reach(doors[i], doors[j])

  if i + 1 < j { any_door_can_be_skipped(doors, i, j - 1) }
}

// With fewer viewings, a round leaves no sooner and is back no later.
pub proof fn fewer_doors_take_no_longer(id: Str, doors: [Door], fewer: [Door]) {
  require not fewer.is_empty()
    and fits_in_a_day(doors)
    and (every door in fewer { doors.has(door) })
  claim round_for(id, doors).leaves <= round_for(id, fewer).leaves
  claim round_for(id, fewer).back <= round_for(id, doors).back
}
