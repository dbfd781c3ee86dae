# Viewings with One Key

An estate agency's viewing diary that reserves each home's only key along with the visit. A manager lists the homes and invites the team. Agents pick from the times that the key allows, and are told where to get it and whom to give it to. When a colleague's change redraws those instructions, it's flagged until they acknowledge it.

An agent can also take one buyer to two to six homes in a *round*, with all the keys in the car. Those leave the office together and come back together, and the round is reserved, moved or given away whole.

"Find a viewing", on the Diary screen, searches past and coming viewings by home, agent or buyer. A manager searches every buyer, and an agent only their own. Case, spaces and invisible characters don't count, and the apostrophes ' ’ ‘ match each other. Accents and other punctuation do count, so "o'brien" finds "O’Brien" and "obrien" doesn't.

If cancelling a viewing would strand the key between two others, the visit is cancelled but its agent keeps a *key duty*. An agent who cancels after they were due to collect the key keeps one too, until they say that the key is at the office. A manager's first screen lists what needs attention: the viewings of someone who has left, and agents who haven't read that they're no longer needed. [NOTES.md](NOTES.md) has all the rules.

## Starting it

    ADMIN_EMAIL=you@example.com ADMIN_PASSWORD=a-long-password stet run --watch

Open http://127.0.0.1:8081 and sign in as that manager. List a home under Homes, and invite agents under Team. Until mail is set up, each invitation's link is printed in the terminal. Managers can demote or disable each other. The tests and `--watch` need Node 22.15 or later.

    stet prove --thorough && stet test --thorough --scripts    # the gate
    stet accept                                                # after a saved type changes

## What's proved, and what isn't

*Proved* means true for every input. *Checked* means that the running server tests it each time, and saves nothing if it's false. A *day* here is one home's key on one date.

**Proved** of every day that can be saved (src/key_day.stet):
- Between one viewing or key duty and the next, there's time for the office or a short enough wait at the door. That's checked whenever a day is made, and the check is proved to mean this.
- Each agent has the key for all of their viewing, with time to carry it, and no two have it at once.
- Two agents who hand over are given each other and the same minute. Otherwise the key is back at the office before it's fetched, and it starts and ends the day there.
- A round collects each key from the office as it leaves, and returns it there when it's back. Nobody else collects that key or hands it over in between.
- Taking a viewing out never puts the ones on either side of it on a doorstep handover.

**Proved** of working out a day's new plan (src/replanning.stet):
- Reserving, moving, cancelling or giving away one viewing does just that. The day's other viewings keep their agents and times, though their handovers may change. A new travel time or wait keeps every viewing too.
- A cancellation can always be worked out, and keeps nobody out for longer.
- "The key is at the office" removes the key duty, keeps every viewing, and keeps nobody out for longer. Working it out fails just if a later viewing's agent would have had to collect the key already.
- When a round gets shorter, each viewing that's left can always take the shorter times. That changes nobody else's instructions, and keeps no key and nobody out for longer. That the times are no longer than before is checked.

**Proved** of a round's arithmetic (src/round_times.stet):
- The drives pass just if each is at least five minutes, and at least the difference between its homes' travel times. The round then leaves in time for its first viewing, and comes straight back from its last.
- Whichever viewings are cancelled, there's time to drive between the rest, and the round leaves no sooner and is back no later.

**Proved** of every change, and also checked (src/state.stet):
- Only its agent reserves, moves or cancels a viewing, and only a manager gives it away. A manager can take one, and then cancel it as their own.
- Anyone whose handover changes gets a new flag, unless they themselves added, altered or removed that same viewing or key duty. So cancelling one viewing of your round flags the others, if their times for the keys change.
- A flag is only written when its handover changes, and only its agent can remove it. A later change leaves the old instructions in it as they were. What a flag says has changed, and that its agent doesn't remove it by accident, are only tested.
- No reservation or move gives a viewing a new time at which it gets the key from a disabled account at the door, or hands it to one.
- A viewing or key duty is given only to someone who has time to come from the office, or who has the key at that door.
- No handover is put in the past. None whose time has come is redrawn, except that an agent can remove their own key duty if it began at the office and isn't over.
- A viewing is reserved only at a home that's on the market, within its hours. Finding a date's hours is only tested.
- A day is planned with its home's travel time and wait. When a manager changes those, each day from today on gets them, unless the key has left or would have had to. New hours have to hold every viewing that's still to come. Finding all of those days is only tested.
- No agent is needed for two homes at once, unless both are on the same round. That counts travel, any wait at the door and the whole of a round. An agent who reserves or moves to a doorstep handover at the last minute is trusted to get there.
- Each viewing has a buyer, saved under its present agent, and a cancellation removes them. An agent can't change another's buyer. That the details are the ones that were typed, even after the viewing is given away, is only tested.
- Only a manager changes a home, the time zone or someone else's name. Nobody sets another's phone number.

**Proved** of a flag about something lost (src/losses.stet and src/attention.stet):
- A flag reports a loss just when its viewing or key duty is no longer its agent's.
- The server says that they're no longer needed, in the flag or in "Needs attention", only if they have no viewing or key duty at that home in any minute of the times that the flag gives. Any time that it says they're still needed for is one of their own there that day.
- That the flag gives the right times, and says rightly whether it was a viewing or a key duty, is only tested. So are its words on the page, and that everyone who isn't needed is told so and listed.

**Proved** of a search (src/finding.stet):
- It lists no viewing twice, and only ones that are in the diary and aren't cancelled. It lists as many as it says that it found, up to 50. Which viewings match, their count, their order and what's shown of each are only tested.
- It changes nothing, since the compiler lets it only read.

**Proved** about who sees a buyer (src/access.stet and src/privacy.stet):
- One function reads a buyer's saved details, and only for their agent or a manager.
- An agent learns nothing about a colleague's buyer from a viewing, a round, their own list or a search. The answer, or the refusal, is the same whoever that buyer is. For other requests, and for the team's email addresses, that's only tested (src/access.tests).

**Where those proofs stop:**
- They take each listing to have its own key. A home that's listed twice has two diaries for one key. It's only tested that a home can't be listed again with other case, spaces, commas, full stops, apostrophes or invisible characters. Other spellings, such as "Rd" for "Road", get through, and a pair that's already saved stays.
- They're about the plan that's saved. That each agent is shown their part of it correctly is only tested, though it's proved that a changed handover changes the instructions that are made from it (src/viewings.stet).
- They show that nothing wrong is saved, which would also be true if everything were refused. That a valid request is accepted and carried out, even a cancellation, is only tested.
- They go by each day's own travel time, which is an old one if it was too late to replan that day.
- Reading the office's clock is only tested, and they take the libraries' word for what's in the store and who is disabled.
- Four facts about ids are only checked: a new id isn't in the diary, no day has an id twice, no round has a home twice, and a flag's new revision sorts after its old one.
- The rules about two homes at once and about each viewing's buyer are proved of a new diary, and to stay true. A diary that another release saved is checked when this one starts.

**Checked** and tested, but not proved:
- A change of time zone skips or replays no handover.
- A day is only saved for a home that's listed.
- A round is one agent's trip on one day, to at most six homes, with time for each drive (src/round_rules.stet).
- A round is reserved, moved or given away whole. Its viewings keep their homes, lengths and gaps, and only the last one left becomes an ordinary viewing.
- Until a round leaves, its leaving and return follow its first and last viewings. After that they never change.

**Only tested:**
- Key duties: that one is left only when it's needed, that it lapses, that its agent is flagged even if they made it lapse, and when they may say that the key is at the office.
- Reserving: the start times that are offered, the limit of 90 days, that a drive is chosen from 5 to 60 minutes, and that a viewing which is under way can't be moved or given away.
- Buyers: that a round's viewings share theirs, and that a cancelled one leaves the disk.
- Accounts: signing in, managing the team, the marks on a disabled account's viewings, and the rest of what's in "Needs attention", and who gets it.
- Everything on the page, including the warning of an old travel time, that no table hides rows without saying so, and that the search box acknowledges no flag and shows nothing from an earlier search.

The tests include lost replies, crashes, three agents racing against a plain model of the rules (src/races.tests), random days of rounds against another model (src/round_day.tests), searches of a random diary against a third (src/finding_model.tests), flags about losses against a fourth (src/losses.tests), and random mornings in which each key is followed by the agents' instructions alone (src/busy_day.tests).

The app knows where each key should be, and not where it is. Flags show in the app, and aren't mailed. A search reads the whole diary, which takes about a tenth of a second with 100,000 viewings, and it's run again every two seconds while its results are showing.

## Reading the code

Start with src/key_day.stet and src/replanning.stet, which have no store or clock in them. src/planner.stet adds the office's other rules and words each refusal, src/round_planner.stet does that for a round, src/state.stet has what's saved, src/losses.stet works out what a flag's agent has lost, and src/access.stet says who may do what. A round has no row of its own: each of its viewings is on its home's day, with the round's id, leaving and return. src/diary_rules.stet, src/buyer_rules.stet and src/round_rules.stet spell out the rules that each save is held to, and src/fairness.stet and src/round_steps.stet have the steps that prove the first two. The screens are in site/src/, and share/ has what both sides use.

The page uses Stet's look, data tables, dialogs, menus, toasts, tooltips, combobox and sortable list. The drawing of each key's day and the grid of start times are written by hand, since no part draws either. A round's homes are added by the plain combobox and not its MultiSelect, since each has a place in the order, a length and a drive, which a chip can't hold. "Find a viewing" is a plain field above a data table, and not the table's own search, since the server does the matching, or a combobox, since up to 50 results of five columns need more room than its popup. The week's days are plain buttons and not widgets/tabs, because they choose a date beside other controls that do, and don't switch between panels.

## Putting it online
Stet's pages are experimental, and `stet doc KNOWN.pages` lists their known bugs.

For a hosting service, run `stet release --verify --target x86_64-linux-gnu` and then `stet deploy docker`, which adds a Dockerfile and out/backup. Ship everything in out/, and give it these settings. `stet doc DEPLOY BACKUPS` has the rest. Back up before an upgrade, since an earlier release may refuse what a later one has saved.
- HOST=0.0.0.0 serves other machines, and PORT is 8080 by default. HOSTS lists the names that people call it by, separated by commas, such as notes.example.com or a router's nas.lan or nas.fritz.box. The server refuses any other, apart from an address or a local name such as localhost.
- STET_BEHIND_PROXY=https says that a proxy in front of it handles TLS. With no proxy, as on a local network, set it to `none`. Passwords and cookies then travel unencrypted.
- DATA is the folder that it saves in, which has to be on a disk that lasts. After the first start, set DATA_THERE=1, so that it won't start empty if that disk is missing. Back it up with `out/backup --from FOLDER --to NEW_FOLDER`, and never with cp.
- ADMIN_EMAIL and ADMIN_PASSWORD add a manager. Use an address that's yours, since its mail can reset the password. If no manager can sign in, a new address adds another.
- SMTP is the mail relay's HOST:PORT, and SMTP_LOGIN is user:password@HOST if it needs a login. MAIL_FROM is the sender's address, and SITE_URL is where a mail's links lead.
