# Viewings with One Key

An estate agency's viewing diary that reserves each home's only key along with the visit. A manager lists the homes and invites the team. Agents pick from the times that the key allows, and are told where to get it and whom to give it to. When a colleague's change redraws those instructions, it's flagged until they acknowledge it.

An agent can also take one buyer to two to six homes in a *round*, with all the keys in the car. Those leave the office together and come back together, and the round is reserved, moved or given away whole.

"Find a viewing", on the Diary screen, searches past and coming viewings by home, agent or buyer. A manager searches every buyer, and an agent only their own.

If cancelling a viewing would strand the key between two others, the visit is cancelled but its agent keeps a *key duty*. An agent who cancels after they were due to collect the key keeps one too, until they say that the key is at the office. A manager's first screen lists what needs attention: the viewings of someone who has left, and agents who haven't read that they're no longer needed. [NOTES.md](NOTES.md) has all the rules.

## Starting it

    ADMIN_EMAIL=you@example.com ADMIN_PASSWORD=a-long-password stet run --watch

Open http://127.0.0.1:8081 and sign in as that manager. List a home under Homes, and invite agents under Team. Until mail is set up, each invitation's link is printed in the terminal. Managers can demote or disable each other. The tests and `--watch` need Node 22.15 or later.

    stet prove --thorough && stet test --thorough --scripts    # the gate
    stet accept                                                # after a saved type changes

## What's proved, and what isn't

**Proved** for every day that can be saved (src/key_day.stet):
- Between one viewing or key duty and the next, there's time for the office or a short enough wait at the door. That's checked whenever a day is made, and the check is proved to mean this.
- Each agent has the key for all of their viewing, with the day's travel time to carry it, and no two have it at once. That's an old travel time if it was too late to replan the day.
- Two agents who hand over are given each other and the same minute. Otherwise the key is back at the office before it's fetched, and it starts and ends the day there.
- A round collects each key from the office as it leaves, and returns it there when it's back. Nobody else collects that key or hands it over in between.
- Two viewings with another between them are never near enough for the doorstep, so taking one out makes no new handover there.
- Any change to an agent's times, or to whom they meet, shows in the instructions that the page is sent (src/viewings.stet).

**Proved** of the functions that replan a day (src/replanning.stet):
- Reserving, moving, cancelling or giving away one viewing does just that, and leaves the day's other viewings as they were. A new travel time or wait keeps them all.
- Working out the day after a cancellation never fails, and keeps nobody out for longer. That the server then saves it is only tested.
- Ending a key duty because the key is at the office removes it, keeps every viewing, and keeps nobody out for longer. It fails just if a later viewing's agent would have had to collect the key already. Which duties it may be said of is only tested, beyond what the rule about the past allows.
- Giving a viewing the shorter times of what's left of its round never fails, changes nobody else's instructions, and keeps no key and nobody out for longer. That the server passes it such times is checked on every call.

**Proved** of a round's arithmetic (src/round_times.stet):
- The drives pass just if each is at least five minutes, and at least the difference between its homes' travel times. The round then leaves for its first viewing and is back from its last, by those homes' travel times.
- Whichever viewings are cancelled, there's time to drive between the rest, and the round leaves no sooner and is back no later.

**Proved** of a search (src/finding.stet):
- It lists no viewing twice, and only ones that are in the diary and aren't cancelled. That rests on no day's having an id twice, which is checked on every call. It lists as many as it says that it found, up to 50. Which viewings match, their count, their order and what's shown of each are only tested.
- It changes nothing, since it's a query and the compiler lets it only read. That the box acknowledges no flag, and shows nothing from an earlier search, is only tested.

**Proved** for every mutation, and also checked on every save (src/state.stet):
- Only its agent reserves, moves or cancels a viewing, and only a manager gives it away.
- Anyone whose handover changes gets a new flag, unless their own change added, altered or removed that same viewing or key duty. One whose round they've only redrawn is flagged. That they're flagged when their own change makes their key duty lapse is only tested.
- A flag is only written when its handover changes, and only its agent can remove it. A later change leaves the old instructions in it as they were. That those are the right ones, what the flag says, and that it stays until its agent acknowledges it or moves or cancels the viewing, are only tested.
- No reservation or move gives a viewing a new time at which it gets the key from a disabled account at the door, or hands it to one. That takes the accounts library's word for who is disabled.
- A viewing or key duty is given only to someone who has time to come from the office, by that day's travel time, or who has the key at that door.
- No handover is put in the past. None whose time has come is redrawn, except that an agent can remove their own key duty if it began at the office and isn't over. That rests on a test that's made each time a day is replanned, which is proved to be enough. Reading the office's clock is only tested.
- A viewing is reserved only at a home that's on the market, within its hours. Finding a date's hours is only tested.
- A day is planned with its home's travel time and wait. When a manager changes those, each day from today on gets them, unless the key has left or would have had to. New hours have to hold every viewing that's still to come. That the store's walk from today finds every such day is only tested.
- No agent is needed for two homes at once, counting travel, any wait at the door and the whole of a round, unless both homes are on the same round. An agent who reserves or moves to a doorstep handover at the last minute is trusted to get there.
- A buyer is saved for each viewing, under its present agent, and for nothing else, so a cancellation removes them. An agent can't change another's buyer. That the details are unaltered when a manager gives a viewing away is only tested.
- Only a manager changes a home, the time zone or someone else's name. Nobody sets another's phone number.

Those proofs stop at four places:
- They show that nothing wrong is saved, which would also be true if everything were refused. That a valid request is accepted is only tested, except that a day which needn't change is proved not to get an edit of its home refused.
- Four facts about ids are checked where they're used, and the change fails if one is false: a new id isn't in the diary, no day has an id twice, no round has a home twice, and a flag's new revision sorts after its old one.
- The proofs about two homes and about buyers show that a change keeps what was true before it. It's proved of a new diary, and rows that another release saved are tested when this one starts.
- They take the store's word for how its tables and indexes work.

**Proved** about who sees a buyer (src/access.stet and src/privacy.stet):
- One function reads a buyer's saved details, and only for the agent they're saved under or a manager.
- Who another agent's buyer is makes no difference to what an agent gets when they ask for a viewing, its round or their own list, even if that's a refusal. Nor does it to what their search finds, or how many. For the other routes, and for email addresses, that's only tested (src/access.tests).

**Checked on every save,** and tested, but not proved:
- A change of time zone skips or replays no handover.
- A day is only saved for a home that's listed.
- A round is one agent's trip on one day, to at most six homes, with time for each drive (src/round_rules.stet).
- A round is reserved, moved or given away whole. Its viewings keep their homes, lengths and gaps, and only the last one left becomes an ordinary viewing.
- Until a round leaves, its leaving and return follow its first and last viewings. After that they never change.

**Only tested:** that key duties lapse, that a viewing which is under way can't be moved or given away, that a round's viewings share their buyer, that a drive is chosen from 5 to 60 minutes, the start times that are offered, the marks on a disabled account's viewings, what's in "Needs attention" and who gets it, the warning of an old travel time, the limit of 90 days, that no home is listed twice under the same words, that a cancelled buyer leaves the disk, signing in, and everything on the page. The tests include lost replies, crashes, three agents racing against a plain model of the rules (src/races.tests), random days of rounds against another model (src/round_day.tests), searches of a random diary against a third (src/finding_model.tests), and random mornings in which each key is followed by the agents' instructions alone (src/busy_day.tests).

The app knows where each key should be, and not where it is. Flags show in the app, and aren't mailed. A search reads the whole diary, which takes about a tenth of a second with 100,000 viewings, and it's run again every two seconds while its results are showing.

## Reading the code

Start with src/key_day.stet and src/replanning.stet, which have no store or clock in them. src/planner.stet adds the office's other rules and words each refusal, src/round_planner.stet does that for a round, src/state.stet has what's saved, and src/access.stet says who may do what. A round has no row of its own: each of its viewings is on its home's day, with the round's id, leaving and return. src/diary_rules.stet, src/buyer_rules.stet and src/round_rules.stet spell out the rules that each save is held to, and src/fairness.stet and src/round_steps.stet have the steps that prove the first two. The screens are in site/src/, and share/ has what both sides use.

The page uses Stet's look, data tables, dialogs, menus, toasts, tooltips, combobox and sortable list. The drawing of each key's day and the grid of start times are written by hand, since no part draws either. A round's homes are added by the plain combobox and not its MultiSelect, since each has a place in the order, a length and a drive, which a chip can't hold. "Find a viewing" is a plain field above a data table, and not the table's own search, since the server does the matching, or a combobox, since up to 50 results of five columns need more room than its popup. The week's days are plain buttons and not widgets/tabs, because they choose a date beside other controls that do, and don't switch between panels.

## Putting it online
Stet's pages are experimental, and `stet doc KNOWN.pages` lists their known bugs.

For a hosting service, run `stet release --verify --target x86_64-linux-gnu` and then `stet deploy docker`, which adds a Dockerfile and out/backup. Ship everything in out/, and give it these settings. `stet doc DEPLOY BACKUPS` has the rest.
- HOST=0.0.0.0 serves other machines, and PORT is 8080 by default. HOSTS lists the names that people call it by, separated by commas, such as notes.example.com or a router's nas.lan or nas.fritz.box. The server refuses any other, apart from an address or a local name such as localhost.
- STET_BEHIND_PROXY=https says that a proxy in front of it handles TLS. With no proxy, as on a local network, set it to `none`. Passwords and cookies then travel unencrypted.
- DATA is the folder that it saves in, which has to be on a disk that lasts. After the first start, set DATA_THERE=1, so that it won't start empty if that disk is missing. Back it up with `out/backup --from FOLDER --to NEW_FOLDER`, and never with cp.
- ADMIN_EMAIL and ADMIN_PASSWORD add a manager. Use an address that's yours, since its mail can reset the password. If no manager can sign in, a new address adds another.
- SMTP is the mail relay's HOST:PORT, and SMTP_LOGIN is user:password@HOST if it needs a login. MAIL_FROM is the sender's address, and SITE_URL is where a mail's links lead.
