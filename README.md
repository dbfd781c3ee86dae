# Viewings with One Key

An estate agency's viewing diary that reserves each home's only key along with the visit. A manager lists the homes and invites the team. Agents pick from the times that the key allows, and are told where to get it and whom to give it to. When a colleague's change redraws those instructions, it's flagged until they acknowledge it.

If cancelling a viewing would strand the key between two others, the visit is cancelled but its agent keeps a *key duty*. [NOTES.md](NOTES.md) explains that choice, and has all the rules.

## Starting it

    ADMIN_EMAIL=you@example.com ADMIN_PASSWORD=a-long-password stet run --watch

Open http://127.0.0.1:8081 and sign in as that manager. List a home under Homes, and invite agents under Team. Until mail is set up, each invitation's link is printed in the terminal. Managers can demote or disable each other. The tests and `--watch` need Node 22.15 or later.

    stet prove --thorough && stet test --thorough --scripts    # the gate
    stet accept                                                # after a saved type changes

## What's proved, and what isn't

**Proved** for every day that can be saved (src/key_day.stet):
- Between one viewing or key duty and the next, there's time for the office or a short enough wait at the door. That's checked whenever a day is made, and the check is proved to mean this.
- Each agent has the key for all of their viewing, with time to carry it, and no two have it at once.
- Two agents who hand over are given each other and the same minute. Otherwise the key is back at the office before it's fetched, and it starts and ends the day there.

**Proved** of the functions that replan a day (src/replanning.stet):
- Reserving, moving, cancelling or giving away one viewing leaves the day's other viewings as they were.
- Working out the day after a cancellation never fails. That the server then saves it is only tested.
- No handover whose time has come is redrawn, and none is put in the past. That's checked on every call, and the check is proved to be enough. Reading the office's clock is only tested.

**Proved** for the whole server:
- Only a manager changes a home, the time zone or someone else's name. Nobody sets another's phone number, or removes another's flag.
- One function reads a buyer's saved details, and only for the agent they're saved under or a manager. That they follow a viewing to its new agent is only tested.

**Checked on every save,** and tested, but not proved (src/state.stet):
- Only its agent reserves, moves or cancels a viewing, and only a manager gives it away.
- Anyone whose handover changes has it flagged.
- A viewing is reserved within its home's hours, and no agent is needed for two homes at once.

**Only tested:** that a workable viewing is accepted, that key duties lapse, changes to a home's hours, signing in, and everything on the page. The tests include races, lost replies, crashes, and a random morning in which each key is followed by the agents' instructions alone (src/busy_day.tests).

The app knows where each key should be, and not where it is. Flags show in the app, and aren't mailed.

## Reading the code

Start with src/key_day.stet and src/replanning.stet, which have no store or clock in them. src/planner.stet adds the office's other rules and words each refusal, src/state.stet has what's saved, and src/access.stet says who may do what. The screens are in site/src/, and share/ has what both sides use.

The page uses Stet's look, data tables, dialogs, menus, toasts, tooltips and combobox. The drawing of each key's day and the grid of start times are written by hand, since no part draws either. The week's days are plain buttons and not widgets/tabs, because they choose a date beside other controls that do, and don't switch between panels.

## Putting it online
Stet's pages are experimental, and `stet doc KNOWN.pages` lists their known bugs.

For a hosting service, run `stet release --verify --target x86_64-linux-gnu` and then `stet deploy docker`, which adds a Dockerfile and out/backup. Ship everything in out/, and give it these settings. `stet doc DEPLOY BACKUPS` has the rest.
- HOST=0.0.0.0 serves other machines, and PORT is 8080 by default. HOSTS lists the names that people call it by, separated by commas, such as notes.example.com or a router's nas.lan or nas.fritz.box. The server refuses any other, apart from an address or a local name such as localhost.
- STET_BEHIND_PROXY=https says that a proxy in front of it handles TLS. With no proxy, as on a local network, set it to `none`. Passwords and cookies then travel unencrypted.
- DATA is the folder that it saves in, which has to be on a disk that lasts. After the first start, set DATA_THERE=1, so that it won't start empty if that disk is missing. Back it up with `out/backup --from FOLDER --to NEW_FOLDER`, and never with cp.
- ADMIN_EMAIL and ADMIN_PASSWORD add a manager. Use an address that's yours, since its mail can reset the password. If no manager can sign in, a new address adds another.
- SMTP is the mail relay's HOST:PORT, and SMTP_LOGIN is user:password@HOST if it needs a login. MAIL_FROM is the sender's address, and SITE_URL is where a mail's links lead.
