#!/bin/sh
# Tries the app with `stet eval`, as `stet doc WEB.trying` says to. No scene can check that, since a
# scene calls `play` itself, whereas `stet eval` has to find it.
cd "$(dirname "$0")/.." || exit
status=0

# `stet eval` exits with 0 even if a line stops, so this reads the answer.
expect_answer() {
  printed=$(stet eval src/main.stet "$1")
  answer=$(printf '%s\n' "$printed" | sed -n '1s/.* => //p')
  if [ "$answer" != "$2" ]; then
    printf 'Expected %s, but stet eval printed:\n%s\n' "$2" "$printed"
    status=1
  fi
}

# A line starts with the manager's account and no other, and with no homes, so its diary is empty.
expect_answer 'signed_in("admin").send(Server.people.list()).map(it => (it.email, it.role))' \
  '[("admin@example.com", manager)]'
expect_answer 'signed_in("admin").send(Server.homes.list())' '[]'

# It can open the page, and use the tests' helpers, which need mail to invite the agents.
expect_answer 'tab = signed_in("admin").open_tab("/"); tab.is_visible("Homes")' 'true'
expect_answer 't = Team(); _ = team.reserve(t.ann, t.mill, "10:00"); _ = team.reserve(t.bo, t.mill, "10:30"); told.plans(t.ann)' \
  '["office 09:40 > Bo 10:30"]'
exit $status
