# Reviews

## 2027-01-08, at 503d3a4
One small bug, which errs on the safe side. I found no lost data, leak or panic.

### Bug
**A swap of two letters, with a letter added between them, is counted as three edits and not two.**
- Input: on an airline with a limit of 3, a booking is confirmed as Jonh Smith, and the traveler asks for Johan Smith.
- Right answer: "Small spelling fix", 2 edits, which an agent may approve. NOTES.md says that an edit adds, removes or replaces a letter, or swaps two neighbors, and README.md called the count the fewest possible. One swap makes John, and one added letter makes Johan. The app itself counts each of those steps as 1.
- What it did: "Larger change", "3 edits, limit 3", "it rewrites more than half of a name", and the agent had no Approve button.

### For the owner to decide
I tried each of these. They follow the rules as written, or are gaps that README.md or NOTES.md names, but could hurt a user.
1. **An agent can give two passengers the same full name.** In a party of Maria / Lopez and Maria / Garcia Lopez (given / family), the first asks for Maria Garcia / Lopez. That's an added middle name, with no word of a resemblance, and an agent approved it. Both are then written "Maria Garcia Lopez", though their tickets split it differently.
2. **A father's ticket can go to his son with no supervisor.** John / Smith to John Jr / Smith is an added middle name, even with a John / Smith Jr in the party, though Smith to Smith Jr is a larger change. Smith Jr to Smith Sr, Mario to Maria and Ann to Joanna are spelling fixes, and Prof John to Prof Bob John is a middle name. An agent approved each.
3. **One agent can change the passenger, and nobody can undo it.** For a booking entered as Jon Lee, an agent confirmed Boris Petrow and approved Boris Petrov. The history shows it, but the supervisor's undo is refused, since the party is locked. An honest slip in a confirmation is as final.
4. **A second account gets round a handover.** Mario to Maria was handed over unconfirmed, withdrawn, and entered from another account, where the same agent approved it. The screen links to the first entry, but doesn't say that it was handed over.
5. **A supervisor can make their own request simple.** Susan Harrison to Suzanne Morrison waited for a supervisor. Its traveler, a supervisor, raised the airline's limit to 9, and an agent approved it. Nothing shows who changed a limit.
6. **A stranger can keep a traveler out.** Someone who has entered another's reference can ask again as soon as they're declined, and the real traveler is still told to contact support.
7. **A note doesn't move the traveler's "Last worked on" line,** though the ticket counts it. The traveler read "Not worked on yet" while the desk read Sue. This is the open question in NOTES.md.
8. **One account can take about 280 MB of the server's memory for good,** in half a minute and within every limit, and anyone can join. Three such accounts took a search of the closed list from 0.04 s to 2.5 s.

### What I tried
- **Labels:** swaps, middle names, suffixes, titles, hyphens, curly apostrophes, the characters that a name accepts, and names that resemble another passenger's.
- **The page, in scenes:** a rewording under an open Approve button or dialog, with a double click, a slow or lost save, an outage and a restart. Reloading or going back in half-filled forms, a party that changes under a form, and joining with an invited address. Pictures at 360, 800 and 1,280 pixels.
- **The built server:** strangers, repeated calls, 40 races of two accounts for one reference, and 40 of an approval, a refusal, a withdrawal and an undo. Then a kill and a restart, and a count of the mails. Odd dates, ids, pages and email addresses. With 3,000 open and 9,000 closed requests, the queue took 0.15 s.
- **Too small to call bugs:** the queue's search also looks in the flight's date, so "Jan Lee" finds an Eve Lee who flies in January. "Thor" doesn't find Þór, whose card says THOR. At 800 pixels, "Last worked on" is past the table's right edge.

## 2027-01-08, at efe8e07
A second look at the same code, where the first didn't look. Two bugs, of which the second is small. I found no leak or panic, and the program lost no data.

### Bugs
**1. The queue says "Departed" of a flight that hasn't left, if it's already the next day at the desk.**
- Input: it's 01:00 on March 2, 2027 at a desk on UTC, and 17:00 on March 1 in Los Angeles. A traveler there, who flies that night, asks for a correction and gives March 1 as the date.
- Right answer: not "Departed". NOTES.md gives that mark to a request whose day is over everywhere on Earth, and the server has just accepted this one because it isn't. It's the most urgent request that the desk can have.
- What it did: the new row read a gray "Departed", beside "Asked: now", so it looks like one that's too late to help. A desk in Manila sees the same from 16:00 UTC on March 1, which is 08:00 on the day of the flight in Los Angeles. Half an hour into March 2 by UTC, one row read "Departed" in a browser on UTC and "Today" in one in Los Angeles.

**2. An airline can be listed twice, with two limits, if its name has an extra space.**
- Input: Tern Air is listed with a limit of 3. A supervisor adds `Tern  Air`, with two spaces, and a limit of 9.
- Right answer: "That airline is already listed", as for `tern air ` with a space at its end. An airline has one limit, and nobody can tell these two names apart on the screen.
- What it did: it saved both. Airlines shows "Tern Air, 9 edits" above "Tern Air, 3 edits", and a traveler is offered Tern Air twice. The server also accepts a second one that ends in a zero-width space, as pasted text can.

### For the owner to decide
I tried each of these.
1. **An agent can approve what a supervisor has just declined.** Sue declined Mario to Maria with "That is your sister", on a booking that hadn't been handed over. The traveler asked for Maria again, and an agent approved it. The refusal is in the history, but neither the queue nor the desk's screen warns of it.
2. **A middle name can bring a passenger within one letter of another, with no warning.** In a party of Mary Smith and Mary Ann Smith, the first asked for Mary Anne Smith, and an agent approved it as an added middle name. Beside a John Paul Smith, John to John Paul is a larger change, but John to "John Paul." with a period is simple. Only a spelling fix is checked for being closer to another passenger.
3. **A disabled traveler's request stays on the desk, and its decision is never mailed.** The desk's screen doesn't say that the account is disabled, and an agent approved the request. No mail came, even after the account was enabled again, though NOTES.md says that the traveler gets one.
4. **After a mail outage, the traveler's last mail can give the wrong outcome.** With the relay down for 20 seconds, a request was declined, asked again and approved. "Your name correction has been approved" came first, and "has been declined" 11 seconds later. Neither says which request it's about, though both link to the booking, which is right.

### What I tried
- **Time:** desks in three time zones, around the end of a flight's day, and a flight in the year 9999.
- **Mail, on the built server with a relay of my own:** an outage, and 30 mails that were refused, put off or left hanging. Those didn't delay another traveler's.
- **Accounts:** 30 races of two admins demoting each other, which always left one. Inviting an existing member, links and sessions after an account is disabled, other sessions after a new password, and an ADMIN_EMAIL that already has an account.
- **The data folder:** its journal cut in half, emptied, changed by one bit or removed, and the folder missing. Each stopped the start with a clear message. Cutting the last 100 bytes after a kill dropped just the last save, with no warning. Also the folder reached through a link, replaced while in use, and opened by a second server.
- **Privacy:** the HTML that the server draws for a stranger and for the traveler, a reply's headers before and after a note, a call from another site, and a half-filled form after someone else signs in.
- **The page:** following "See their request" with text typed, two tabs rewording one request, a handover or a withdrawal that's overtaken, odd addresses, paging and then changing piles, random clicks in each role, and dark mode. Also 21 names with rarer Latin letters and punctuation.
- **Too small to call bugs:** a closed row shows the booking's airline as it is now, beside the limit of the one that it had then. Searching for a name as the card writes it, such as GROSS/LUKASZ, finds nothing. At 360 pixels, an email address of 59 characters runs off the desk's screen.
