# Viewings with One Key

This is a viewing diary for an estate agency that has only one key for each home. It's a web app that the whole office signs in to.

A manager lists the homes and invites the agents. When an agent reserves a viewing, the app reserves the key too, and tells them where to get it and whom to give it to. The key goes back to the office between two viewings if there's time, and is otherwise handed over at the door. If a colleague's change alters an agent's instructions, the agent sees a *flag* until they acknowledge it.

An agent can also take one buyer to between two and six homes in a *round*. If cancelling a viewing would strand the key, its agent keeps a *key duty*, and still passes the key on. "Find a viewing", on the Diary screen, searches past and coming viewings. "Needs attention", on a manager's first screen, lists the viewings of agents who have left, and the agents who haven't read that they're no longer needed. [NOTES.md](NOTES.md) has the detailed rules.

## Try a doorstep handover

Start the server from this folder. It saves its diary in data/.

    ADMIN_EMAIL=you@example.com ADMIN_PASSWORD=a-long-password stet run

1. Open http://127.0.0.1:8080, and sign in with that address and password. You're the manager.
2. Choose **Homes**, and then **List a home**. Enter `3 Mill Lane` as the address and `20` as the minutes from the office, and press **List this home**.
3. Choose **Team**, and invite `Ann` at `ann@example.com` and `Bo` at `bo@example.com`. No mail is set up yet, so the terminal prints a link for each of them.
4. Open Ann's link, set a password of at least eight characters, press **Sign in with it**, and sign in as `ann@example.com`.
5. Choose **Homes**, **3 Mill Lane**, a day after today that isn't a Sunday, and **10:00**. Enter `Mr Shah` as the buyer's name, and press **Reserve viewing and key**.
6. Do steps 4 and 5 for Bo, on the same day, with **10:30** and `Ms Lund`. Bo's **My viewings** then says:

       10:30 Get the key from Ann at the door
       10:30–11:00 Show Ms Lund round
       11:20 Return the key to the office

7. Sign out, and sign in as Ann. She was going to take the key back to the office, so she has a flag to acknowledge. Her instructions now say:

       09:40 Collect the key from the office
       10:00–10:30 Show Mr Shah round
       10:30 Hand the key to Bo at the door

## Limits

- The app knows where each key should be, and not where it is.
- Flags show in the app, and aren't mailed. A last-minute handover is reserved whether or not the other agent sees its flag, and the agent who reserves it is trusted to get there.
- Once a disabled account's viewing or round is under way, nobody can end it or give it away.
- A key can't be brought back early, except from a key duty that began at the office.
- Nobody can erase a past buyer's details once their agent has left.
- A corrected address isn't flagged, and two people can have the same name.
- A manager who gives away their own flagged viewing is told to ring themselves.
- A home that's listed twice has two diaries for its one key. The app refuses the same address with other spacing or punctuation, but other spellings get through, such as "Rd" for "Road". A pair that an earlier release saved stays too.
- A search reads the whole diary, which takes about a tenth of a second with 100,000 viewings. It's run again every two seconds while its results are showing.

## What's proved, and what's only tested

These things are **proved**, so they're true for every input. The server also checks the rules about saved data at each change, and saves nothing that breaks one.

- Each agent has the key for all of their viewing, and no two have it at once. Each gap allows for the office or the doorstep, and two agents who hand over are given each other and the same minute. Each key starts and ends the day at the office.
- Nobody is needed for two homes at once, counting travel, unless both are on one round. Nobody else has a round's key between its leaving and its return.
- Reserving, moving, cancelling or giving away a viewing leaves the day's other viewings with their agents and times. A key's day can always be replanned for a cancellation, and that keeps nobody out for longer.
- No handover is put in the past. None is redrawn once its time has come, except when an agent says that their key duty's key is at the office.
- Anyone whose handover changes gets a flag, unless they changed that very viewing themselves. Only they can remove it. The server never tells them that they aren't needed for a time when they have something else at that home.
- Only its agent reserves, moves or cancels a viewing. Only a manager gives one away, and only to someone who can get there. Only a manager changes a home or the time zone.
- A viewing is only reserved at a home that's on the market and open, and never with a doorstep handover from or to a disabled account. New hours have to hold the viewings that are still to come.
- An agent can't change a colleague's buyer, or learn about one from a viewing, a round, their own list or a search.
- A search changes nothing, and lists no viewing twice and none that's cancelled.

The proofs go by each day's own travel time, which is an old one if it was too late to replan that day. They trust Stet's libraries for what's stored and who is disabled.

Some rules are **checked at each change**, but aren't proved. A round is one agent's trip with time for each drive, it changes whole, a cancellation never makes it longer, and its times stand once it has left. A change of time zone skips or replays no handover, and no id is used twice. When the server starts on a diary that another release saved, it checks that no agent is needed twice and that each viewing has its buyer.

The rest is **only tested**. The proofs show that nothing wrong is saved, so it's the tests which show that a valid request is accepted, even a cancellation. They also cover showing each agent their part of the plan, everything on the page, the times that are offered, when a key duty is left or lapses, what a flag says, what a search matches, and what "Needs attention" lists. Signing in, reading the office's clock and a date's viewing hours, finding the days that a home's change affects, refusing a second listing, and keeping buyers private in other requests are only tested too. The tests include lost replies, crashes, agents who race each other, and random days that are compared with plain models of the rules.

## Working on it

Run these two commands before you commit a change. The tests need Node 22.15 or later, as does `stet run --watch`, which shows each edit at http://127.0.0.1:8081.

    stet prove --thorough
    stet test --thorough --scripts

The server is in src/, the screens are in site/src/, and share/ has what both use. [AGENTS.md](AGENTS.md) says where to start reading, and how to make a change.

The page uses Stet's look, data tables, dialogs, menus, toasts, tooltips, combobox and sortable list. No part draws a key's day or a grid of start times, so those are written by hand. A round's homes don't use MultiSelect, since a chip can't hold an order, a length and a drive. "Find a viewing" isn't the table's own search, since the server does the matching, or a combobox, whose popup is too small for 50 rows. The week's days aren't tabs, since they choose a date and don't switch panels.

## Putting it online
Stet's pages are experimental, and `stet doc KNOWN.pages` lists their known bugs.

For a hosting service, run `stet release --verify --target x86_64-linux-gnu` and then `stet deploy docker`, which adds a Dockerfile and out/backup. Ship everything in out/, and give it these settings. `stet doc DEPLOY BACKUPS` has the rest. Back up before an upgrade, since an earlier release may refuse what a later one has saved.
- HOST=0.0.0.0 serves other machines, and PORT is 8080 by default. HOSTS lists the names that people call it by, separated by commas, such as notes.example.com or a router's nas.lan or nas.fritz.box. The server refuses any other, apart from an address or a local name such as localhost.
- STET_BEHIND_PROXY=https says that a proxy in front of it handles TLS. With no proxy, as on a local network, set it to `none`. Passwords and cookies then travel unencrypted.
- DATA is the folder that it saves in, which has to be on a disk that lasts. After the first start, set DATA_THERE=1, so that it won't start empty if that disk is missing. Back it up with `out/backup --from FOLDER --to NEW_FOLDER`, and never with cp.
- ADMIN_EMAIL and ADMIN_PASSWORD add a manager. Use an address that's yours, since its mail can reset the password. If no manager can sign in, a new address adds another.
- SMTP is the mail relay's HOST:PORT, and SMTP_LOGIN is user:password@HOST if it needs a login. MAIL_FROM is the sender's address, and SITE_URL is where a mail's links lead.
