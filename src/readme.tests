// The example in README.md, a step at a time.
import test_tabs { BrowserTab, css, open_tab }
import server/scenarios { checkpoint }
import ./main { play }
import ./testing/accounts { mailed_code }
import ./testing/screens { sign_in_by_form }

with scenarios, test_tabs

fn join_and_reserve(tab: BrowserTab, name: Str, code: Str, start: Str, buyer: Str) {
  tab.visit("/reset#{code}")
  tab.type("Password", "a-password")
  tab.click("Set password")
  tab.click("Sign in with it")
  sign_in_by_form(tab, name, "a-password")
  tab.click("Homes")
  tab.click("3 Mill Lane")
  tab.click("Tue 2 Mar")
  tab.click(css(".starts button", text: start))
  tab.type("Buyer's name", buyer)
  tab.click("Reserve viewing and key")
}

test "a newcomer gets from an empty diary to two agents reading their doorstep handover" {
  play(() => {
    (tab, since) = (open_tab("/"), checkpoint())
    sign_in_by_form(tab, "admin", "a-password")
    tab.click("Homes")
    tab.click("List a home")
    tab.type("Address", "3 Mill Lane")
    tab.type("Minutes from the office", "20")
    tab.click("List this home")
    tab.click("Team")
    for name in ["Ann", "Bo"] {
      tab.type("Their name", name)
      tab.type("Their email", "{name.lower_ascii()}@example.com")
      tab.click("Invite")
    }

    join_and_reserve(tab, "ann", mailed_code("ann", since), "10:00", "Mr Shah")
    join_and_reserve(tab, "bo", mailed_code("bo", since), "10:30", "Ms Lund")
    expect tab.texts(css(".steps p")) == [
      "10:30 Get the key from Ann at the door",
      "10:30–11:00 Show Ms Lund round",
      "11:20 Return the key to the office",
    ]

    tab.click("Sign out")
    sign_in_by_form(tab, "ann", "a-password")
    expect tab.is_visible("1 change to acknowledge")
    expect tab.texts(css(".steps p")) == [
      "09:40 Collect the key from the office",
      "10:00–10:30 Show Mr Shah round",
      "10:30 Hand the key to Bo at the door",
    ]
  })
}
