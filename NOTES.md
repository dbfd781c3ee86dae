# Notes

## Open questions
None.

## Rules that always hold
### Who may do what
- Only people whom a manager has invited can sign in. A visitor sees nothing.
- Everyone in the office sees the homes, the diary and who has each key, and can reserve viewings.
- Only a manager lists or changes a home, sets the office's time zone, or manages the team.
- Only its own agent reserves, moves or cancels a viewing. Only a manager gives it to someone else, which may be themselves, so a manager can take a viewing and then cancel it.
- Only a key duty's own agent can say that the key is at the office, and never of a viewing that isn't cancelled.
- Only managers can get the "Needs attention" list, and it has nothing about a buyer.
- A buyer's details are seen only by the viewing's agent and by managers. Each viewing has them, and they go with it to a new agent. They make no difference to what anyone else's search finds.

### The key
- A home can't be listed again, or another edited to it, by spacing or punctuating it differently.
- A home's key is never needed in two places at once.
- Between one viewing and the next there's either time for the key to go to the office and come back, or a wait short enough to hand it over at the door. A key duty counts as a viewing here.
- Instructions agree. If I'm told to give you the key at 10:30, you're told to get it from me at 10:30.
- Each day the key starts at the office and ends there.
- I can always cancel my viewing before it starts, and that cancels nobody else's.
- Nobody is told to do something at a time that has passed, and no handover is redrawn once its time has come, except a key duty's collection from the office that its own agent undoes.

### Rounds
- A round is reserved, moved or given away whole, or not at all.
- While a round has a key, nobody else is told to collect it or to hand it over, and the agent has time to get from each door to the next.
- A round's keys all leave the office together and come back together. None is handed over at a door, even to the same agent.
- From the minute that a round leaves, its leaving and return never change.
- I can always cancel a viewing on my round before it starts, and that never keeps anyone, or any key, out for longer.

### The diary
- A viewing is reserved only at a home that's on the market, within its viewing hours.
- No reservation or move arranges a doorstep handover with a disabled account.
- No agent is needed for two homes at once, counting travel and any wait at the door. From a round's leaving to its return, its agent is needed for nothing else.
- If where I get the key, whom I give it to, or when, changes, it's flagged until I acknowledge it. Nobody can acknowledge it for me, and my flag is only rewritten by another change to that handover.
- Nobody is told that I'm not needed at a home for a time when I have a viewing or key duty there.

### Finding a viewing
- Searching changes nothing, and acknowledges no flag.
- No viewing is listed twice, and none that had been cancelled when I searched.

### Tables
- A table that shows fewer than all its rows says how many there are, and has the buttons to reach them. "Find a viewing" gives the number, but lists only its first 50.

## Other rules
- The manager says, for each home, how long an agent may be kept waiting at its door: up to 15 minutes, which is also the default.
- If a cancellation would strand the key, the visit is cancelled and its agent keeps a *key duty*: they still take the key and pass it on, at the same times. The duty lapses by itself once nobody needs it.
- An agent whose key duty is under way, isn't over, and began at the office can say "The key is at the office", and is asked to confirm it. The duty goes, with their flag on it, and they and the home are free at once. Whoever was to get the key from them collects it from the office, and is flagged. If they were only to mind it, their duty lapses too, even if it was under way, and the next viewing's agent collects it. If that collection's time has come, it's refused and the duty stands.
- A disabled account's viewings and key duties stand until they're given away, which can't be done once they're under way. Until they're over they're marked in the diary, and a colleague's handover with that account is marked until its time comes. A mark isn't a flag, and enabling the account ends it.
- A manager's first screen has "Needs attention", from today on, soonest first, and hidden when it's empty. It lists a disabled account's viewings and key duties that aren't over, saying of each whether it's too late to give it to anyone who can sign in, and each unacknowledged flag that tells an agent who isn't disabled that they're no longer needed. Such a flag is listed with the agent's phone number, under the day and time that they last knew, until that day ends. If they knew none, or that day has gone, or they're still needed at that time, it's under the ones that were taken from them.
- If there's time for the key to go through the office, it does, even if the doorstep would do too.
- A doorstep handover is at the start of the later viewing, so the earlier agent waits. An agent with both viewings keeps the key.
- Except on a round, agents travel between homes by way of the office, since those are the only travel times that the app knows.
- A viewing starts on a five-minute mark, lasts from 20 minutes to 2 hours, and is at most 90 days ahead.
- Viewing hours are one stretch for each day of the week, between 06:00 and 22:00. A home is 1 to 120 minutes from the office.
- A viewing is *under way* from when its agent is due to collect the key, or from when the colleague who hands it over starts waiting. It then can't be moved or given to someone else, and cancelling it leaves a key duty.
- A viewing or key duty can't be given away from the minute that its agent would have to leave the office, which is its start less that day's travel time. Until it's under way it can still go to the agent who's to hand over the key at that door. Agents can reserve or move to such a time themselves.
- Anyone may reserve a viewing over a key duty that isn't under way, if the key still gets through.
- A move that would strand the key is refused.
- A time is refused, and isn't offered, if the viewing would get the key from a disabled account at the door or hand it to one, even if it does so already. Cancelling, giving away and changing a home aren't restricted by that.
- A buyer's details are kept for ever after the viewing, though its agent can overwrite them.
- Cancelling a viewing erases its buyer's details. They can stay in the server's files for up to two days, and in any backup.
- A change to one of my viewings is flagged even if I caused it, by reserving or cancelling another. It shows how my instructions differ from what I last knew, including the day. A flag stays even if the change is undone, and acknowledging it is refused if there's been a newer change.
- A flag about something lost gives its day and times, and says whether it was a viewing or a key duty, even if its agent never acknowledged getting it. If what they last knew isn't what was taken from them, it gives both: two times, or a viewing that became a key duty. An older flag may have only the start, or only the day, and then says "viewing or key duty".
- While that agent has another viewing or key duty at the same home that overlaps what they lost, the flag says that they're still needed there, and when, and "Needs attention" leaves it out. That goes by the start and end, without travel, and times that only touch don't overlap. An older flag with no end goes by its first 20 minutes, the shortest that it can have been, and one with no start by its whole day.
- Everyone can see that a viewing's present agent hasn't yet acknowledged a change to it. Moving a viewing to a different time, or cancelling it, clears my own flag on it, unless I'm left with a key duty.
- A change to a home's hours, travel time or wait is refused if a viewing that's still to come wouldn't fit. A day on which the key has already left, or would have had to, keeps its old travel time and wait, and needn't suit the new ones. The home's screen then says so. An edit that changes neither of those redraws nothing.
- While a home's travel time differs from a day's, each viewing or key duty there that hasn't started has a warning with both figures, in its agent's My viewings, and on its own screen for anyone who opens it. That isn't a flag.
- Taking a home off the market stops new viewings and moves. Those already reserved stand until their agents cancel them.
- Two listings are of one home if their address and area, read together, differ only in case, spaces, commas, full stops, invisible characters or apostrophes (' ’ ‘). But spaces, commas or full stops between two digits keep those numbers apart, so "Flat 1, 23" isn't "Flat 12, 3" or "Flat 123". The *invisible characters* are those that Unicode calls default ignorable, such as U+200B and U+200E.
- Such a pair that's already saved stays, and either can be edited, though not to the other's very words.
- All times are on the office's clock, which is London's until a manager changes it. A change that moves the clock is refused if there are viewings today, by the old clock or the new. Prices are in pounds.
- Invisible characters don't count in "Search homes", "Add a home" or the choice of time zone.

### On a round
- A round has two to six different homes, in the order that its agent chose. A drive between two of them is 5 to 60 minutes, and no less than the difference between their travel times. Each viewing follows the usual rules, and a refusal names the home that's in the way.
- A drive that would start a viewing off a five-minute mark gets the round refused, so the page offers drives in fives.
- On a day that it was too late to replan, a round uses that day's old travel time, for its drives as well as its leaving and return. The round's planner warns of that, and so does its viewing there.
- It leaves at its first viewing's start, less that home's travel time, and is back at its last viewing's end, plus that home's. A key may be returned just as it leaves, or collected just as it's back.
- Its buyer is entered once, and an edit on any of its viewings changes them all. Cancelling one erases only that viewing's copy.
- Its agent can cancel any viewing that hasn't started, or all of those at once, and the others keep their times. Before it leaves, that frees the key, and its leaving and return are worked out afresh. If one viewing remains, it becomes an ordinary one.
- Cancelling a viewing in the middle leaves one longer gap, which then counts as the drive, even if it's over 60 minutes. The other viewings aren't flagged, since their times and keys are as they were.
- From the minute it leaves, all its viewings are under way. Cancelling one leaves a key duty, to keep the key and skip that home, until the round is back or its agent says that the key is at the office. What's left is still a round, even with one home, and its agent is free once nothing remains.
- Until it leaves, its agent can move it, keeping its order, lengths and gaps, and a manager can give it away. One of its viewings can't be moved or given away alone.
- A new travel time redraws its keys at all its homes, and is refused if it would no longer fit or a drive would be too short. It's left as it was if it's too late to replan that home's day, as it is once the round has left, or once the key would have had to leave to reach that viewing in the new time.

### In "Find a viewing"
- Everyone in the office has the box, on the Diary screen. It searches every viewing, past or to come, whichever day is showing, including those at a home that's off the market and those of a disabled account. Key duties aren't listed.
- What's typed has to be within one of these: the home's address, its area, the agent's name, the buyer's name or the buyer's contact details, as they are now. Notes aren't searched. Case, spaces and invisible characters don't count, in what's typed or what's saved, and the three apostrophes match each other. Accents and other punctuation do count.
- An agent finds a colleague's viewing by its home or its agent, and never by its buyer. The box says that only their own buyers are searched.
- It takes up to 80 characters, counting spaces and invisible ones. With fewer than two, leaving those out, it lists nothing and asks for more. An empty box shows nothing, and leaves the diary as it was.
- Each result has the date, with its year if that isn't this one, the times, the home, the agent and the buyer's name, and opens that viewing. A round's viewings are listed separately, each marked as on a round.
- Today's viewings, even those that are over, and later ones come first, soonest first. Earlier days' follow, latest first. Two that start together go by address, as the Homes screen sorts them, so 3 Mill Lane comes before 12 High Street.
- It lists the first 50, and says how many were found in all, or that none was.
- What's typed may be a buyer's details, so it isn't put in the page's address or stored on the device.
