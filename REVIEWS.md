# Reviews

## 9 January 2027, at eda047c
Two bugs were found. Neither is in the planning of a key's day.

### What was tried
- **The built server:** a stranger, an agent on a manager's routes, a request from another site, 16 callers after one time, a repeat after a kill and a restart, inviting someone who has an account, 06:00 and 22:00 two hours from the office, 90 and 91 days ahead, and a round of six two-hour viewings.
- **72 random runs of 250 steps,** over two days and four homes. They mixed viewings, rounds, moves, cancellations, giving away, "The key is at the office", and new travel times and waits. Every time that was offered was accepted, every cancellation worked, each key could be followed by the instructions alone, and nothing panicked.
- **The page:** confirming after a viewing had changed, two managers editing one home, a half-typed buyer through a reload, a sign-out and a disabled account, planning a round offline, Back to a search after a cancellation, tables of over 25 rows, typing a date, and the diary on a phone.
- **Odd text** in addresses, buyers and searches.

### Bugs
**1. A home can be listed twice, and its one key is then given to two agents at once.**
- Input: the manager lists "12A High Street", Lewes, and then "12 A High Street", Lewes, each 20 minutes away. Ann reserves the first for Tuesday at 10:00, and Bo the second.
- Right answer: the second listing is refused with "That home is already listed." NOTES.md says that spacing, full stops and apostrophes don't count as differences, and that a key is never needed in two places at once.
- What it did: it listed both with no warning. The diary has Ann and Bo each with the key from 09:40 to 10:50.
- These pairs are accepted too: "4 RAF Cottages" and "4 R.A.F. Cottages", "3 Millfield Road" and "3 Mill Field Road", "3 Mill Lane" and "3Mill Lane", and "1 O'Neill Close" and "1 O‘Neill Close". "Flat 1, 23" and "Flat 12, 3" are different homes, and have to stay so.

**2. A pasted phone number can find nothing, though it reads just as the saved one does.**
- Input: Ann has a viewing with Mr Shah, "07700 900123". Into "Find a viewing" she pastes that number with the invisible direction marks that some address books copy with it: U+202D before and U+202C after, or just U+200E after.
- Right answer: "1 viewing found.", as when she types it. All that she can see in the box is the buyer's contact details.
- What it did: "No viewing was found." She has no way to see why, and would tell the caller that he has no viewing.

### For the owner to decide
Each of these was seen, and none breaks a rule in NOTES.md.

1. **Should a last-minute doorstep handover wait until the other agent has seen it?** Ann is showing a home until 10:30. At 10:29 Bo reserves 10:45, and she's flagged to wait for him. Flags aren't mailed, so she may well drive off with the key. Bo's My viewings says only "Get the key from Ann at the door", and "Needs attention" is empty. He'd have to look at her viewing in the diary to learn that she hasn't seen it.
2. **Should a manager be able to say that a leaver's key is at the office?** Ann has 10:00 and Bo 10:30, and Ann is disabled. From 09:40 nobody can give her viewing away or end it, though the key never left. Bo is warned that she may not come, but is still told to get the key from her at the door.
3. **Should a manager be able to erase a past buyer's details?** Only the viewing's agent can overwrite them. Once that agent has left, a manager is refused both the edit and taking the viewing, so a buyer who asks to be forgotten can't be.
4. **Should a home's area be shown wherever its address is?** A round to 1 High Street in Lewes and 1 High Street in Ringmer reads "Show 1 High Street. Then 10 minutes to get to 1 High Street". Neither its itinerary nor its viewings' screens say which town.
5. **Should a new address be flagged?** Correcting "3 Mill Lane" to "30 Mill Lane" flags none of the agents who are going there.
6. **Should a search forgive punctuation and other ways of writing a number?** "o'brien" doesn't find "O’Brien", as a phone's keyboard often writes it. "01273 470000" doesn't find "(01273) 470000", nor "07700 900333" "+44 7700 900333". In Turkish, "YILDIZ" doesn't find "Yıldız". Each says that no viewing was found.
7. **Should a viewing's own screen show its year?** One that's over a year old reads just "Mon 1 Mar", and a search now leads to those.

Two gaps that the owner has already accepted are as NOTES.md says. At 11:29 an agent can reserve an 11:30 handover an hour from the office. And on a day that kept an old travel time, a new viewing allows 20 minutes for a home that's now 60 away, with a warning.

### Noticed
- If a manager gives away a viewing of their own that has an unread flag, "Needs attention" tells them to ring themselves, and the flag gives the earlier change as the reason that it's no longer theirs.
- Back from a search's result empties the box if the result was open for a minute and a half.
