# Notes

## Open questions
None.

## Rules that always hold
### Who may do what
- Only people whom a manager has invited can sign in. A visitor sees nothing.
- Everyone in the office sees the homes, the diary and who has each key, and can reserve viewings and search for them.
- Only a manager lists or changes a home, sets the office's time zone, manages the team, or gets "Needs attention", which has nothing about a buyer.
- Only its own agent reserves, moves or cancels a viewing. Only a manager gives it to someone else, which may be themselves, so a manager can take a viewing and then cancel it.
- Only a key duty's own agent can say that the key is at the office, and never of a viewing that isn't cancelled.
- A buyer's details are seen only by the viewing's agent and by managers. Each viewing has them, and they go with it to a new agent. They make no difference to what anyone else's search finds.

### The key
- A home's key is never needed in two places at once. So a home can't be listed twice, nor another edited to it.
- Between one viewing and the next there's either time for the key to go to the office and come back, or a wait short enough to hand it over at the door. A key duty counts as a viewing here.
- Instructions agree. If I'm told to give you the key at 10:30, you're told to get it from me at 10:30.
- Each day the key starts at the office and ends there.
- I can always cancel my viewing before it starts, on a round or not. That cancels nobody else's, and never keeps anyone, or any key, out for longer.
- Nobody is told to do something at a time that has passed, and no handover is redrawn once its time has come, except a key duty's collection from the office that its own agent undoes.

### Rounds
- A round is reserved, moved or given away whole, or not at all.
- A round's keys all leave the office together and come back together. In between, nobody else is told to collect one, and none is handed over at a door, even to the same agent.
- Its agent has time to get from each door to the next.
- From the minute that a round leaves, its leaving and return never change.

### The diary
- A viewing is reserved or moved only at a home that's on the market, within its viewing hours.
- No reservation or move arranges a doorstep handover with a disabled account.
- No agent is needed for two homes at once, counting travel and any wait at the door. From a round's leaving to its return, its agent is needed for nothing else.
- If where I get the key, whom I give it to, or when, changes, it's flagged until I acknowledge it. Nobody can acknowledge it for me, and my flag is only rewritten by another change to that handover.
- Nobody is told that I'm not needed at a home for a time when I have a viewing or key duty there.

### Searches and tables
- Searching changes nothing, and acknowledges no flag.
- A search lists no viewing twice, and none that had been cancelled when I searched.
- A table that shows fewer than all its rows says how many there are, and has the buttons to reach them. "Find a viewing" gives the number, but lists only its first 50.

## Other rules
### Homes and the office
- Viewing hours are one stretch for each day of the week, between 06:00 and 22:00. A home is 1 to 120 minutes from the office. The manager says how long an agent may be kept waiting at its door: up to 15 minutes, which is also the default.
- Two listings are of one home if their address and area, read together, differ only in case, spaces, commas, full stops, invisible characters or apostrophes (' ’ ‘). But spaces, commas or full stops between two digits keep those numbers apart, so "Flat 1, 23" isn't "Flat 12, 3" or "Flat 123". Either of a pair that an earlier release saved can be edited, though not to the other's very words.
- *Invisible characters* are those that Unicode calls default ignorable, such as U+200B. They don't count in any search, including "Search homes", "Add a home" and the choice of time zone.
- A change to a home's hours, travel time or wait is refused if a viewing or round that's still to come wouldn't fit, or a round's drive would be too short. Only a new travel time or wait redraws handovers, and it redraws a round's keys at all its homes.
- It's too late to replan a home's day once the key has left, or would have had to leave in the new travel time. That day keeps its *old travel time* and wait, and needn't suit the new ones. A round uses that time for its drives, leaving and return. The screens for choosing a time warn of it, though a round's doesn't if only the wait is old. While the travel time is old, each viewing or key duty there that hasn't started has a warning with both figures, in My viewings and on its own screen. That isn't a flag.
- The viewings at a home that's taken off the market stand until their agents cancel them.
- All times are on the office's clock, which is London's until a manager changes it. A change that moves the clock is refused if there are viewings today, by the old clock or the new. Prices are in pounds.

### Viewings
- A viewing starts on a five-minute mark, lasts from 20 minutes to 2 hours, and is at most 90 days ahead.
- If there's time for the key to go through the office, it does, even if the doorstep would do too.
- A doorstep handover is at the start of the later viewing, so the earlier agent waits. An agent with both viewings keeps the key.
- Except on a round, agents travel between homes by way of the office.
- A viewing or key duty is *under way* from when its agent is due to collect the key, or the colleague who hands it over starts waiting, or its round leaves. It then can't be moved or given away, and cancelling it leaves a key duty. Before that, once its agent would have had to leave the office, it can only be given to the agent who's to hand over the key at that door.
- A move that would strand the key is refused.
- A buyer's details are kept for ever, though the viewing's agent can overwrite them. Cancelling the viewing erases them, but they can stay in the server's files for up to two days, and in any backup.

### Key duties
- The agent of a key duty takes the key and passes it on at the cancelled viewing's times. The duty lapses by itself once nobody needs it. Until it's under way, anyone may reserve a viewing over it, if the key still gets through.
- An agent whose key duty is under way, isn't over, and began at the office can say "The key is at the office", and is asked to confirm it. The duty goes, with their flag on it, and they and the home are free at once. Whoever was to get the key from them collects it from the office, and is flagged. If they were only to mind it, their duty lapses too, even if it was under way, and the next viewing's agent collects it. If that collection's time has come, it's refused and the duty stands.

### Flags
- A change to one of my viewings is flagged even if I caused it, by reserving or cancelling another. It shows how my instructions differ from what I last knew, including the day. A flag stays even if the change is undone, and acknowledging it is refused if there's been a newer change.
- Everyone can see that a viewing's present agent hasn't yet acknowledged a change to it. Moving a viewing to a different time, or cancelling it, clears my own flag on it, unless I'm left with a key duty.
- A flag about something lost gives its day and times, and says whether it was a viewing or a key duty, even if its agent never acknowledged getting it. If what they last knew isn't what was taken from them, it gives both: two times, or a viewing that became a key duty.
- While that agent has another viewing or key duty at the same home that overlaps what they lost, the flag says that they're still needed there, and when. That goes by the start and end, without travel, and times that only touch don't overlap.
- A flag that an earlier release saved may have only the start, or only the day, and then says "viewing or key duty". It's taken to cover its first 20 minutes, or else its whole day.

### Disabled accounts and "Needs attention"
- A disabled account's viewings and key duties stand until they're given away. Until they're over they're marked in the diary, and a colleague's handover with that account is marked until its time comes. A mark isn't a flag, and enabling the account ends it.
- A time is refused, and isn't offered, if the viewing would get the key from a disabled account at the door or hand it to one, even if it does so already.
- "Needs attention" runs from today on, soonest first, and is hidden when it's empty. It lists a disabled account's viewings and key duties that aren't over, and says of each whether it's too late to give it to anyone who can sign in.
- It also lists each unacknowledged flag that tells an agent who isn't disabled that they're no longer needed, with their phone number. That's under the day and time that they last knew, until that day ends. If they knew none, or that day has gone, or they're still needed at that time, it's under the ones that were taken from them.

### On a round
- A round's homes are all different, and in the order that its agent chose. Each viewing follows the usual rules, and a refusal names the home that's in the way.
- A drive is 5 to 60 minutes, and no less than the difference between its two homes' travel times. One that would start a viewing off a five-minute mark is refused, so the page offers drives in fives.
- It leaves at its first viewing's start, less that home's travel time, and is back at its last viewing's end, plus that home's. A key may be returned just as it leaves, or collected just as it's back. A move keeps its order, lengths and gaps.
- Its buyer is entered once, and an edit on any of its viewings changes them all. Cancelling one erases only that viewing's copy.
- Its agent can cancel one viewing, or all that haven't started, and the others keep their times. Before it leaves, that frees the key, and its leaving and return are worked out afresh. If one viewing remains, it becomes an ordinary one.
- Cancelling a viewing in the middle leaves one longer gap, which then counts as the drive, even if it's over 60 minutes. The other viewings aren't flagged.
- Once it has left, a cancelled viewing's key duty is to keep the key and skip that home, until the round is back or its agent says that the key is at the office. What's left is still a round, even with one home, and its agent is free once nothing remains.

### In "Find a viewing"
- It searches every viewing, whichever day the diary is showing, including those at a home that's off the market and those of a disabled account. Key duties aren't listed.
- What's typed has to be within one of these: the home's address, its area, the agent's name, the buyer's name or the buyer's contact details, as they are now. Case and spaces don't count, and the three apostrophes match each other. Accents and other punctuation do count, so "o'brien" finds "O’Brien" and "obrien" doesn't.
- The box tells an agent that only their own buyers are searched.
- It takes up to 80 characters, counting spaces and invisible ones. With fewer than two, leaving those out, it lists nothing and asks for more. An empty box shows nothing, and a search that finds nothing says so.
- Each result has the date, with its year if that isn't this one, the times, the home, the agent and the buyer's name, and opens that viewing. A round's viewings are listed separately, each marked as on a round.
- Today's viewings, even those that are over, and later ones come first, soonest first. Earlier days' follow, latest first. Two that start together go by address, as the Homes screen sorts them, so 3 Mill Lane comes before 12 High Street.
- What's typed may be a buyer's details, so it isn't put in the page's address or stored on the device.
