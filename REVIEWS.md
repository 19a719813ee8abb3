# Reviews

## 2027-01-08, at 503d3a4
One small bug, which errs on the safe side. I found no lost data, leak or panic.

### Bug
**A swap of two letters, with a letter added between them, is counted as three edits and not two.**
- Input: on an airline with a limit of 3, a booking is confirmed as Jonh Smith, and the traveler asks for Johan Smith.
- Right answer: "Small spelling fix", 2 edits, which an agent may approve. NOTES.md says that an edit adds, removes or replaces a letter, or swaps two neighbors, and README.md called the count the fewest possible. One swap makes John, and one added letter makes Johan. The app itself counts each of those steps as 1.
- What it did: "Larger change", "3 edits, limit 3", "it rewrites more than half of a name", and the agent had no Approve button.

### For the owner to decide
I tried each of these. They follow the rules as written, or are gaps that README.md or NOTES.md names, but could hurt a user.
1. **An agent can give two passengers the same full name.** In a party of Maria / Lopez and Maria / Garcia Lopez (given / family), the first asks for Maria Garcia / Lopez. That's an added middle name, with no word of a resemblance, and an agent approved it. Both are then written "Maria Garcia Lopez", though their tickets split it differently.
2. **A father's ticket can go to his son with no supervisor.** John / Smith to John Jr / Smith is an added middle name, even with a John / Smith Jr in the party, though Smith to Smith Jr is a larger change. Smith Jr to Smith Sr, Mario to Maria and Ann to Joanna are spelling fixes, and Prof John to Prof Bob John is a middle name. An agent approved each.
3. **One agent can change the passenger, and nobody can undo it.** For a booking entered as Jon Lee, an agent confirmed Boris Petrow and approved Boris Petrov. The history shows it, but the supervisor's undo is refused, since the party is locked. An honest slip in a confirmation is as final.
4. **A second account gets round a handover.** Mario to Maria was handed over unconfirmed, withdrawn, and entered from another account, where the same agent approved it. The screen links to the first entry, but doesn't say that it was handed over.
5. **A supervisor can make their own request simple.** Susan Harrison to Suzanne Morrison waited for a supervisor. Its traveler, a supervisor, raised the airline's limit to 9, and an agent approved it. Nothing shows who changed a limit.
6. **A stranger can keep a traveler out.** Someone who has entered another's reference can ask again as soon as they're declined, and the real traveler is still told to contact support.
7. **A note doesn't move the traveler's "Last worked on" line,** though the ticket counts it. The traveler read "Not worked on yet" while the desk read Sue. This is the open question in NOTES.md.
8. **One account can take about 280 MB of the server's memory for good,** in half a minute and within every limit, and anyone can join. Three such accounts took a search of the closed list from 0.04 s to 2.5 s.

### What I tried
- **Labels:** swaps, middle names, suffixes, titles, hyphens, curly apostrophes, the characters that a name accepts, and names that resemble another passenger's.
- **The page, in scenes:** a rewording under an open Approve button or dialog, with a double click, a slow or lost save, an outage and a restart. Reloading or going back in half-filled forms, a party that changes under a form, and joining with an invited address. Pictures at 360, 800 and 1,280 pixels.
- **The built server:** strangers, repeated calls, 40 races of two accounts for one reference, and 40 of an approval, a refusal, a withdrawal and an undo. Then a kill and a restart, and a count of the mails. Odd dates, ids, pages and email addresses. With 3,000 open and 9,000 closed requests, the queue took 0.15 s.
- **Too small to call bugs:** the queue's search also looks in the flight's date, so "Jan Lee" finds an Eve Lee who flies in January. "Thor" doesn't find Þór, whose card says THOR. At 800 pixels, "Last worked on" is past the table's right edge.
