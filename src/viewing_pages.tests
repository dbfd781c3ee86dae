// A viewing's own screen.
import test_tabs { css }
import server/scenarios { becomes_true }
import ./main { play }
import ./testing/calendar { monday, wait_until }
import ./testing/diaries { bo_follows_ann_at_the_farm, cancel_late, chain }
import ./testing/team { Team, call_off, set_disabled }
import ./testing/told { plans }

with scenarios, test_tabs

test "an agent cancels their viewing, after being asked" {
  play(() => {
    Team { ann, mill, .. } = Team()
    _ = team.reserve(ann, mill, "10:00")
    tab = ann.open_tab("/")
    tab.click("3 Mill Lane")
    tab.click("Cancel viewing")
    expect tab.has_text(css("dialog"), "The key is released")
    tab.click("Keep it")
    expect plans(ann).size == 1
    tab.click("Cancel viewing")
    tab.click("Yes, cancel it")
    expect tab.address() == "/"
      and tab.is_visible("The viewing is cancelled.")
      and plans(ann).is_empty()
  })
}

test "the middle agent is warned of the key duty, even one that arises while they're being asked" {
  play(() => {
    Team { ann, bo, cy, mill, .. } = Team()
    _ = team.reserve(ann, mill, "10:00")
    tab = bo.open_tab("/viewings/{team.reserve(bo, mill, "10:30")}")
    tab.click("Cancel viewing")
    _ = team.reserve(cy, mill, "11:00")
    tab.click("Yes, cancel it")
    expect plans(bo) == ["Ann 10:30 > Cy 11:00"] and tab.has_text(css("body"), "has changed")
    tab.click("Cancel viewing")
    expect tab.has_text(css("dialog"), "You'll keep a key duty")
    tab.click("Yes, cancel it")
    expect tab.address() == "/" and tab.is_visible("Key duty")
  })
}

test "each person is offered just what they may do, and only some see the buyer" {
  play(() => {
    Team { manager, ann, bo, mill, .. } = Team()
    id = team.reserve(ann, mill, "10:00")
    things = ["Cancel viewing", "Move", "Edit details", "Give to someone else", "Mr Shah"]
    seen = [copy ann, copy bo, copy manager].map(person => {
      tab = person.open_tab("/viewings/{id}")
      things.filter(thing => tab.is_visible(thing)).join(", ")
    })

    expect seen
      == ["Cancel viewing, Move, Edit details, Mr Shah", "", "Give to someone else, Mr Shah"]
    expect bo.open_tab("/viewings/{id}/move").is_visible("You can move only your own viewings.")
  })
}

test "an agent moves a viewing, which doesn't get in its own way, and corrects its buyer" {
  play(() => {
    Team { ann, mill, .. } = Team()
    tab = ann.open_tab("/viewings/{team.reserve(ann, mill, "10:00")}")
    tab.click("Move")
    tab.type("Length", "45")
    tab.click("10:15")
    tab.click("Move it here")
    expect plans(ann) == ["office 09:55 > office 11:20"]
    tab.click("Edit details")
    tab.type("Buyer's name", "Dr Shah")
    tab.click("Save")
    expect tab.texts(css(".steps p"))[1] == "10:15–11:00 Show Dr Shah round 07700 900123"
  })
}

test "the middle of a chain is offered no times on another day" {
  play(() => {
    staff = Team()
    tab = staff.bo.open_tab("/viewings/{chain(staff)[1]}/move")
    tab.click("Wed 3 Mar")
    expect tab.has_text(css(".empty"), "It can't move to another day. That leaves 30 minutes")
  })
}

test "a manager gives a viewing to another agent, whose screens both follow" {
  play(() => {
    Team { manager, ann, bo, mill, .. } = Team()
    tab = manager.open_tab("/viewings/{team.reserve(ann, mill, "10:00")}")
    (anns, bos) = (ann.open_tab("/"), bo.open_tab("/"))
    tab.click("Give to someone else")
    expect tab.texts(css("option")) == ["Choose…", "Office manager", "Bo", "Cy"]
    tab.type("New agent", "Bo")
    tab.click("Give it to them")
    expect tab.is_visible("Bo's instructions") and tab.is_visible("Change not seen yet")
    expect becomes_true(5s, () => anns.is_visible("Your 10:00–10:30 viewing has gone."))
    expect becomes_true(5s, () => bos.is_visible("This is now yours."))
  })
}

test "when it's too late to come from the office, only the agent at the door is offered" {
  play(() => {
    staff = Team()
    id = bo_follows_ann_at_the_farm(staff)
    wait_until("10:30")
    tab = staff.manager.open_tab("/viewings/{id}")
    tab.click("Give to someone else")
    expect tab.has_text(css("dialog"), "It's too late to get there from the office")
    expect tab.texts(css("option")) == ["Choose…", "Ann"]
    tab.type("New agent", "Ann")
    tab.click("Give it to them")
    expect tab.is_visible("Ann's instructions") and not tab.is_visible("Give to someone else")
  })
}

test "a late key duty keeps its button if the agent at the door is disabled, with nobody to choose" {
  play(() => {
    staff = Team()
    _ = team.reserve(staff.ann, staff.mill, "10:00", monday)
    id = team.reserve(staff.bo, staff.mill, "10:30", monday)
    _ = team.reserve(staff.cy, staff.mill, "11:00", monday)
    call_off(staff.bo, id)
    wait_until("10:10")
    is_disabled = each(false, true)
    if is_disabled { set_disabled(staff, "Ann") }
    tab = staff.manager.open_tab("/viewings/{id}")
    expect tab.screen().contains("A manager can also give it to someone else.") != is_disabled
    tab.click("Give to someone else")
    expect tab.texts(css("option")).join(" ") == if is_disabled { "Choose…" } else { "Choose… Ann" }
  })
}

test "an agent's second viewing in a row can't be given away once it's late, but can be moved" {
  play(() => {
    Team { manager, ann, mill, .. } = Team()
    _ = team.reserve(ann, mill, "10:00", monday)
    path = "/viewings/{team.reserve(ann, mill, "10:30", monday)}"
    (now, is_offered) = each(("10:09", true), ("10:10", false))
    wait_until(now)
    (managers, anns) = (manager.open_tab(path), ann.open_tab(path))
    expect managers.is_visible("Ann's instructions")
    expect managers.is_visible("Give to someone else") == is_offered
    expect anns.is_visible("Move") and anns.is_visible("Cancel viewing")
  })
}

const key_is_in = "The key is at the office"

test "an agent says that the key is at the office, after being asked, and nobody else is offered to" {
  play(() => {
    staff = Team()
    id = team.reserve(staff.ann, staff.mill, "10:00", monday)
    wait_until("09:41")
    tab = staff.ann.open_tab("/viewings/{id}")
    expect not tab.is_visible(key_is_in)
    tab.click("Cancel viewing")
    expect tab.has_text(css("dialog"), "If the key is at the office, open that duty and say so.")
    tab.click("Yes, cancel it")
    for other in [copy staff.bo, copy staff.manager] {
      expect not other.open_tab("/viewings/{id}").is_visible(key_is_in)
    }

    tab.click("3 Mill Lane")
    tab.click(key_is_in)
    tab.click("Not yet")
    expect plans(staff.ann).size == 1
    tab.click(key_is_in)
    tab.set_network(each(:ok, :lost_reply(1)))
    tab.click("Yes, it's there")
    expect becomes_true(30s, () => tab.is_visible("Your key duty has ended."))
    expect tab.address() == "/" and tab.count(css(".viewing, .flag")) == 0
  })
}

test "an agent reads why it's too late to say so, and isn't offered it if they get the key at the door" {
  play(() => {
    staff = Team()
    anns = team.reserve(staff.ann, staff.mill, "10:00", monday)
    bos = team.reserve(staff.bo, staff.mill, "10:40", monday)
    _ = team.reserve(staff.cy, staff.mill, "11:10", monday)
    cancel_late(staff, anns)
    wait_until("10:20")
    tab = staff.ann.open_tab("/viewings/{anns}")
    tab.click(key_is_in)
    tab.click("Yes, it's there")
    expect tab.has_text(
      css("body"),
      "Bo would have had to collect the key from the office at 10:20",
    )
    tab.close()

    wait_until("10:35")
    call_off(staff.bo, bos)
    bos_tab = staff.bo.open_tab("/viewings/{bos}")
    expect bos_tab.is_visible("Key duty") and not bos_tab.is_visible(key_is_in)
  })
}

test "a key duty says that a manager can give it away only until it's under way" {
  play(() => {
    Team { ann, bo, cy, mill, .. } = Team()
    _ = team.reserve(ann, mill, "10:00", monday)
    id = team.reserve(bo, mill, "10:30", monday)
    _ = team.reserve(cy, mill, "11:00", monday)
    call_off(bo, id)
    (now, is_said) = each(("10:29", true), ("10:30", false))
    wait_until(now)
    screen = bo.open_tab("/viewings/{id}").screen()
    expect screen.contains("The visit is cancelled")
    expect screen.contains("A manager can also give it to someone else.") == is_said
  })
}
