# Reviews

The five bugs below have since been fixed. The owner has let the questions stand as the app answers them, except that a search now matches the three apostrophes.

## 9 January 2027, at eda047c
Two bugs were found. Neither is in the planning of a key's day.

### What was tried
- **The built server:** a stranger, an agent on a manager's routes, a request from another site, 16 callers after one time, a repeat after a kill and a restart, inviting someone who has an account, 06:00 and 22:00 two hours from the office, 90 and 91 days ahead, and a round of six two-hour viewings.
- **72 random runs of 250 steps,** over two days and four homes. They mixed viewings, rounds, moves, cancellations, giving away, "The key is at the office", and new travel times and waits. Every time that was offered was accepted, every cancellation worked, each key could be followed by the instructions alone, and nothing panicked.
- **The page:** confirming after a viewing had changed, two managers editing one home, a half-typed buyer through a reload, a sign-out and a disabled account, planning a round offline, Back to a search after a cancellation, tables of over 25 rows, typing a date, and the diary on a phone.
- **Odd text** in addresses, buyers and searches.

### Bugs
**1. A home can be listed twice, and its one key is then given to two agents at once.**
- Input: the manager lists "12A High Street", Lewes, and then "12 A High Street", Lewes, each 20 minutes away. Ann reserves the first for Tuesday at 10:00, and Bo the second.
- Right answer: the second listing is refused with "That home is already listed." NOTES.md says that spacing, full stops and apostrophes don't count as differences, and that a key is never needed in two places at once.
- What it did: it listed both with no warning. The diary has Ann and Bo each with the key from 09:40 to 10:50.
- These pairs are accepted too: "4 RAF Cottages" and "4 R.A.F. Cottages", "3 Millfield Road" and "3 Mill Field Road", "3 Mill Lane" and "3Mill Lane", and "1 O'Neill Close" and "1 O‘Neill Close". "Flat 1, 23" and "Flat 12, 3" are different homes, and have to stay so.

**2. A pasted phone number can find nothing, though it reads just as the saved one does.**
- Input: Ann has a viewing with Mr Shah, "07700 900123". Into "Find a viewing" she pastes that number with the invisible direction marks that some address books copy with it: U+202D before and U+202C after, or just U+200E after.
- Right answer: "1 viewing found.", as when she types it. All that she can see in the box is the buyer's contact details.
- What it did: "No viewing was found." She has no way to see why, and would tell the caller that he has no viewing.

### For the owner to decide
Each of these was seen, and none breaks a rule in NOTES.md.

1. **Should a last-minute doorstep handover wait until the other agent has seen it?** Ann is showing a home until 10:30. At 10:29 Bo reserves 10:45, and she's flagged to wait for him. Flags aren't mailed, so she may well drive off with the key. Bo's My viewings says only "Get the key from Ann at the door", and "Needs attention" is empty. He'd have to look at her viewing in the diary to learn that she hasn't seen it.
2. **Should a manager be able to say that a leaver's key is at the office?** Ann has 10:00 and Bo 10:30, and Ann is disabled. From 09:40 nobody can give her viewing away or end it, though the key never left. Bo is warned that she may not come, but is still told to get the key from her at the door.
3. **Should a manager be able to erase a past buyer's details?** Only the viewing's agent can overwrite them. Once that agent has left, a manager is refused both the edit and taking the viewing, so a buyer who asks to be forgotten can't be.
4. **Should a home's area be shown wherever its address is?** A round to 1 High Street in Lewes and 1 High Street in Ringmer reads "Show 1 High Street. Then 10 minutes to get to 1 High Street". Neither its itinerary nor its viewings' screens say which town.
5. **Should a new address be flagged?** Correcting "3 Mill Lane" to "30 Mill Lane" flags none of the agents who are going there.
6. **Should a search forgive punctuation and other ways of writing a number?** "o'brien" doesn't find "O’Brien", as a phone's keyboard often writes it. "01273 470000" doesn't find "(01273) 470000", nor "07700 900333" "+44 7700 900333". In Turkish, "YILDIZ" doesn't find "Yıldız". Each says that no viewing was found.
7. **Should a viewing's own screen show its year?** One that's over a year old reads just "Mon 1 Mar", and a search now leads to those.

Two gaps that the owner has already accepted are as NOTES.md says. At 11:29 an agent can reserve an 11:30 handover an hour from the office. And on a day that kept an old travel time, a new viewing allows 20 minutes for a home that's now 60 away, with a warning.

### Noticed
- If a manager gives away a viewing of their own that has an unread flag, "Needs attention" tells them to ring themselves, and the flag gives the earlier change as the reason that it's no longer theirs.
- Back from a search's result empties the box if the result was open for a minute and a half.

## 9 January 2027, a second review, at 1ae9958
This one looked where the first didn't. Three more bugs were found, all in what the screens say. The saved plan was right each time. No code has changed since the first review, so its two bugs stand.

### What was tried
- **Saved data, on the built server:** a diary with flags and a key duty that the first release (b5d1a29) saved, opened by this one after a kill. Nothing was lost. The server refused to start on going back a release, beside another server on the same folder, on a file cut short, and on a missing folder with DATA_THERE=1.
- **A large office:** 2,000 homes, 12 agents and 12,570 viewings. The diary, the lists, the times on offer and a search each answered within a tenth of a second, and every viewing was there after a restart.
- **Accounts:** a new ADMIN_EMAIL, an agent's and a disabled manager's, withdrawing a disabled invitation, and demoting a manager while a buyer was on their screen.
- **What flags say** when a key duty is given away, lapses or is reserved over, and what "Needs attention" then lists.
- **The page:** 20 minutes offline and 20 with the server down, a tab hidden overnight, a browser in another time zone and language, the first morning of summer time, prices and hours in the listing form, one buyer edited in two tabs, a viewing given away while its agent was asked to confirm cancelling it, tables whose rows shrink, and long names on a phone.

### Bugs
In the first two, Mill Lane is 20 minutes away. On Tuesday Ann has 10:00 there, Bo 10:30 and Cy 11:00. Bo cancels, and keeps a key duty.

**1. An agent is told "This viewing is no longer yours" when their only viewing there that day still stands.**
- Input: Di has Mill Lane at 15:00 on Tuesday. The manager gives her Bo's key duty. Before she acknowledges that, Cy cancels, so the duty lapses.
- Right answer: her flag says that the 10:30–11:00 key duty has gone. She has lost no viewing, and still needs the key at 14:40.
- What it did: the flag reads "3 Mill Lane, Tue 2 Mar. Cy cancelled 11:00–11:30. This viewing is no longer yours. You're no longer needed for the key." It has neither the duty's time nor the words "key duty". The only viewing that it can be taken for is her 15:00, which is still listed below it. If she believes it, her buyer is left at the door.
- The same happens if the duty is given to Ann. A viewing that's given to someone and taken away again unread also has no time in its flag's heading.

**2. An agent who fills their own key duty with a new buyer is told that they aren't needed, and the manager is told to ring them.**
- Input: Bo reserves Mill Lane at 10:30 on Tuesday for Ms Lund. Moving another of his viewings to that time does the same.
- Right answer: nobody is told that Bo isn't needed. He has to get the key from Ann at 10:30 and hand it to Cy at 11:00, just as before. A flag may say that the duty has ended, but NOTES.md lists in "Needs attention" only agents who are no longer needed.
- What it did: his first screen opens with "3 Mill Lane, Tue 2 Mar, 10:30–11:00. Bo reserved 10:30–11:00. You're no longer needed for the key." Below that are the instructions to take the key at that very time. Until he acknowledges it, "Needs attention" has "Bo, 3 Mill Lane, Tue 2 Mar, 10:30. Ring them. They haven't acknowledged that they're no longer needed." If he stayed away, neither Ms Lund nor Cy would get in.

**3. "Where the keys go" and "Needs attention" can leave out rows, with no sign that there are more.**
- Input: Tuesday has 28 viewings, and Wednesday 18, from 09:00 to 13:30. On Tuesday's diary, set "Rows per page" to 10, and then choose Wednesday.
- Right answer: all 18 rows, or 10 with "1–10 of 18" and the buttons for the next page.
- What it did: the table ends at 11:00–11:30. The count, the page buttons and "Rows per page" have all gone, so the other eight can't be reached from there. Coming from Tuesday's second page, it shows only those eight, and the morning is missing. A reload brings them all back.
- "Needs attention" does the same. With 10 rows a page, the list fell from 46 entries to 23 while it was open, and then showed 10 as if they were all.

### For the owner to decide
Each of these was seen, and none breaks a rule in NOTES.md.

1. **Should an agent who already has the key be able to bring it back early?** Ann has Mill Lane at 10:00–10:30 and at 10:45–12:45, with nobody after her. She cancels the second at 10:31. She's told that "the key can't do without you", and to mind it at the empty home until 12:45. The duty didn't begin at the office, so she can't say that the key is there. At 10:55, when she could be back, Bo is refused Mill Lane at 12:00, and she's refused Quay Street.
2. **Should a round that's cut short be able to end?** Ann's buyer gives up after the first of three homes, at 10:30. She cancels the other two, drives back, and at 10:51 says that their keys are at the office. She can't say that of the first key, so it and she are still taken until 11:55. A longer round would hold them for most of the day.
3. **Should a day take the new travel time once it's no longer too late?** Ann's 10:00 is a home's only viewing today. At 09:10 its travel time goes from 20 to 60, and the day keeps 20. She moves to 15:00, which leaves plenty of time, but is told to collect the key at 14:40, with the warning that it was too late to replan.
4. **Should "Give to someone else" tell namesakes apart?** It lists "Bo" and "Bo", with nothing else, and the buyer's details go to whichever is chosen. Any agent can take a colleague's name, and each manager that ADMIN_EMAIL adds is called "Office manager".

### Noticed
- Moving a viewing within its day warns "This changes the handover for Ann". Moving it to another day changes her handover just as much, and doesn't warn of it.
- The link for a phone number written "+44 (0)7700 900123" keeps the 0, and the link for two numbers with a slash between them has both. No real phone was tried.
- An area that's one word of 58 letters makes My viewings, the home's screen and the viewing's screen wider than a phone.
