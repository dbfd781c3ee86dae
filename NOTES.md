# Notes

## Open questions
The brief leaves these open. Each has the answer that the app gives today.

1. **What if a cancellation would strand the key?** With three viewings back to back, taking out the middle one can leave a gap that's too long for the doorstep and too short for the office. Refusing would leave a buyer in the diary who isn't coming, and allowing it would break the brief's rule. So the visit is cancelled, and its agent keeps a *key duty*: they still take the key and pass it on, at the same times. The duty lapses by itself once nobody needs it.
2. **How close is close enough for the doorstep?** The manager says, for each home, how long an agent may be kept waiting at its door: up to 15 minutes, which is also the default.
3. **May the manager cancel someone else's viewing?** Not directly. So that an agent can be ill or leave, the manager can give a viewing to someone else, and both are told. A manager can therefore take a viewing and then cancel it as their own.

Each of these answers can leave someone late or waiting at a door, so the owner should settle them before a release.

4. **Should a corrected travel time reach the rest of today?** It doesn't, once the key has left or would have had to. If a home goes from 20 minutes to 60 at 11:00, after a morning viewing, the afternoon is still planned with 20. Anyone choosing a time is warned, but agents who had already reserved aren't. The alternative is to replan from when the key is next at the office.
5. **Must an agent have time to get to a doorstep handover?** No, since the app doesn't know where they are. At 11:29 an agent can reserve, or be given, an 11:30 handover an hour from the office, and whoever was on their way to it counts as free at once. The alternative is to count a viewing as under way from when its agent has to set off, which would refuse an agent who is already nearby.
6. **What if an agent doesn't set off?** The app goes by the clock. From when they were due to collect the key, nobody can take their place, and colleagues are still told to get it from them. If they cancel a minute after that, they're told to mind the key at the empty home for the whole viewing, and nobody else can have that time. The alternative is to let them, or a manager, say that the key never left.
7. **What happens to a leaver's viewings?** They stand until a manager gives each away, and meanwhile a colleague can reserve a handover from the disabled account. The alternative is to refuse that, or to mark those viewings in the diary.
8. **Should the office see that someone hasn't read that they're no longer needed?** It doesn't. If a viewing is given away or a key duty lapses, only the old agent sees their flag, so they may still come for the key. The alternative is to list those flags for the manager.

One more is about buyers.

9. **How long are a buyer's details kept after the viewing?** For ever, though its agent can overwrite them. The alternative is to erase them after a set time.

## Rules that always hold
### Who may do what
- Only people whom a manager has invited can sign in. A visitor sees nothing.
- Everyone in the office sees the homes, the diary and who has each key, and can reserve viewings.
- Only a manager lists or changes a home, sets the office's time zone, or manages the team.
- Only its own agent reserves, moves or cancels a viewing. Only a manager gives it to someone else.
- A buyer's details are seen only by the viewing's agent and by managers. Each viewing has them, and they go with it to a new agent.

### The key
- A home's key is never needed in two places at once.
- Between one viewing and the next there's either time for the key to go to the office and come back, or a wait short enough to hand it over at the door. A key duty counts as a viewing here.
- Instructions agree. If I'm told to give you the key at 10:30, you're told to get it from me at 10:30.
- Each day the key starts at the office and ends there.
- I can always cancel my viewing before it starts, and that cancels nobody else's.
- Nobody is told to do something at a time that has passed, and a handover that has happened is never redrawn.

### The diary
- A viewing is reserved only at a home that's on the market, within its viewing hours.
- No agent is needed for two homes at once, counting travel and any wait at the door.
- If where I get the key, whom I give it to, or when, changes, it's flagged until I acknowledge it. Nobody can acknowledge it for me, and my flag is only rewritten by another change to that handover.

## Other rules
- If there's time for the key to go through the office, it does, even if the doorstep would do too.
- A doorstep handover is at the start of the later viewing, so the earlier agent waits. An agent with both viewings keeps the key.
- Agents travel between homes by way of the office, since those are the only travel times that the app knows.
- A viewing starts on a five-minute mark, lasts from 20 minutes to 2 hours, and is at most 90 days ahead.
- Viewing hours are one stretch for each day of the week, between 06:00 and 22:00. A home is 1 to 120 minutes from the office.
- A viewing is *under way* from when its agent is due to collect the key, or from when the colleague who hands it over starts waiting. It then can't be moved or given to someone else, and cancelling it leaves a key duty.
- Anyone may reserve a viewing over a key duty that isn't under way, if the key still gets through.
- A move that would strand the key is refused.
- Cancelling a viewing erases its buyer's details. They can stay in the server's files for up to two days, and in any backup.
- A change to one of my viewings is flagged even if I caused it, by reserving or cancelling another. It shows how my instructions differ from what I last knew, including the day. A flag stays even if the change is undone, and acknowledging it is refused if there's been a newer change.
- Everyone can see that a viewing's present agent hasn't yet acknowledged a change to it. Moving a viewing to a different time, or cancelling it, clears my own flag on it, unless I'm left with a key duty.
- A change to a home's hours, travel time or wait is refused if a viewing that's still to come wouldn't fit. A day on which the key has already left, or would have had to, keeps its old travel time and wait, and needn't suit the new ones. The home's screen then says so. An edit that changes neither of those redraws nothing.
- Taking a home off the market stops new viewings and moves. Those already reserved stand until their agents cancel them.
- A home can't be given the address and area of another. Case, spacing, commas, full stops and apostrophes don't count as differences.
- All times are on the office's clock, which is London's until a manager changes it. A change that moves the clock is refused if there are viewings today, by the old clock or the new. Prices are in pounds.
