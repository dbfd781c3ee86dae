import tasks
import server/scenarios
import ./main { play }
import ./reserving
import ./testing/calendar { monday, wait_until }
import ./testing/diaries { cancel_late }
import ./testing/samples { appointment, buyer }
import ./testing/team { Team, acknowledge_all, call_off, say_key_is_in }
import ./testing/told { flagged, plans }

with scenarios

test "an agent says that the key is at the office, and they and the home are free at once" {
  play(() => {
    staff = Team()
    id = team.reserve(staff.ann, staff.mill, "10:00", monday)
    cancel_late(staff, id)
    for other in [copy staff.bo, copy staff.manager] {
      expect say_key_is_in(other, id) fails e and e.kind is :forbidden
    }

    say_key_is_in(staff.ann, id)
    expect plans(staff.ann).is_empty() and flagged(staff.ann).is_empty()
    wait_until("09:42")
    _ = team.reserve(staff.bo, staff.mill, "10:05", monday)
    _ = team.reserve(staff.ann, staff.quay, "10:00", monday)
    expect plans(staff.bo) == ["office 09:45 > office 10:55"]
    expect plans(staff.ann) == ["office 09:50 > office 10:40"]
  })
}

test "the next agent collects the key from the office instead, unless that time has come" {
  play(() => {
    staff = Team()
    id = team.reserve(staff.ann, staff.mill, "10:00", monday)
    _ = team.reserve(staff.bo, staff.mill, "10:30", monday)
    cancel_late(staff, id)
    if each(true, false) {
      wait_until("10:09")
      say_key_is_in(staff.ann, id)
      expect plans(staff.ann).is_empty() and flagged(staff.ann).is_empty()
      expect flagged(staff.bo) == [
        "Ann ended their 10:00–10:30 key duty, as the key is at the office. Ann 10:30 > office 11:20 => office 10:10 > office 11:20",
      ]
    } else {
      wait_until("10:10")
      expect say_key_is_in(staff.ann, id) fails e
        and e.message
          == "It's too late for that. Bo would have had to collect the key from the office at 10:10, so your key duty stands."
      expect plans(staff.ann) == ["(office 09:40 > Bo 10:30)"] and flagged(staff.ann).size == 1
      expect plans(staff.bo) == ["Ann 10:30 > office 11:20"] and flagged(staff.bo).is_empty()
    }
  })
}

test "it can't be said of a key duty that begins at the door" {
  play(() => {
    Team { ann, bo, cy, mill, .. } = Team()
    _ = team.reserve(ann, mill, "10:00", monday)
    id = team.reserve(bo, mill, "10:40", monday)
    _ = team.reserve(cy, mill, "11:10", monday)
    wait_until("10:35")
    call_off(bo, id)
    expect say_key_is_in(bo, id) fails e
      and e.message == "That key duty doesn't begin at the office."
    expect plans(bo) == ["(Ann 10:40 > Cy 11:10)"]
  })
}

test "it can't be said of a viewing, or of a key duty that's over" {
  play(() => {
    staff = Team()
    id = team.reserve(staff.ann, staff.mill, "10:00", monday)
    wait_until("09:40")
    expect say_key_is_in(staff.ann, id) fails e
      and e.message == "That viewing hasn't been cancelled."
    cancel_late(staff, id)
    if each(true, false) {
      wait_until("10:49")
      say_key_is_in(staff.ann, id)
      expect plans(staff.ann).is_empty()
    } else {
      wait_until("10:50")
      expect say_key_is_in(staff.ann, id) fails e and e.message == "That key duty is over."
    }
  })
}

test "a key duty that follows it lapses, so it's the next viewing's collection that counts" {
  play(() => {
    staff = Team()
    id = team.reserve(staff.ann, staff.mill, "10:00", monday)
    bos = team.reserve(staff.bo, staff.mill, "10:30", monday)
    _ = team.reserve(staff.cy, staff.mill, "11:00", monday)
    call_off(staff.bo, bos)
    acknowledge_all(staff.bo)
    cancel_late(staff, id)
    wait_until("10:15")
    say_key_is_in(staff.ann, id)
    expect plans(staff.bo).is_empty()
      and flagged(staff.bo)[0].ends_with("Ann 10:30 > Cy 11:00 => nothing")
    expect plans(staff.cy) == ["office 10:40 > office 11:50"] and flagged(staff.cy).size == 1
  })
}

test "an earlier viewing stays as it was, and the agent's own next one is flagged" {
  play(() => {
    Team { ann, bo, mill, .. } = Team()
    _ = team.reserve(bo, mill, "09:30", monday)
    id = team.reserve(ann, mill, "11:00", monday)
    _ = team.reserve(ann, mill, "11:30", monday)
    wait_until("10:45")
    call_off(ann, id)
    say_key_is_in(ann, id)
    expect plans(bo) == ["office 09:10 > office 10:20"] and flagged(bo).is_empty()
    expect flagged(ann).size == 1
      and flagged(ann)[0].ends_with("self 11:30 > office 12:20 => office 11:10 > office 12:20")
  })
}

test "one agent says it as another reserves after them, and either way the key is at the office" {
  (first, head_start) = (each(0, 1), 1ms * each(0..4))
  play(() => {
    staff = Team()
    id = team.reserve(staff.ann, staff.mill, "10:00", monday)
    cancel_late(staff, id)
    simulate(only: [], () => {
      statuses = tasks.map_index(2, i => {
        if i != first { _ = tasks.sleep(head_start) }
        if i == 0 {
          return staff.ann.post_call(Server.releasing.release(id)).status()
        }

        wanted = appointment("10:30", monday)
        staff.bo.post_call(Server.reserving.reserve(staff.mill, wanted, buyer)).status()
      })

      expect statuses.all(status => status < 300)
      expect plans(staff.bo) == ["office 10:10 > office 11:20"]
      expect plans(staff.ann).is_empty() and flagged(staff.ann).is_empty()
    })
  })
}
