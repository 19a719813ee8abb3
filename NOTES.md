# Notes

## Open questions
There are none.

## Rules that must always hold

### Who may see and do what
- A **traveler** sees only their own bookings. They ask for a correction, and can reword or withdraw it until it's decided.
- An **agent** sees everyone's requests, confirms the party as first booked, decides a request if every name in it is simple, hands any open request to a supervisor, and reads the notes.
- A **supervisor** also decides the rest, writes notes, and sets each airline's limit.
- All staff see who has an account, and can invite travelers, enable them, and disable anyone of a lower rank.
- An **admin** also gives out the roles, and can demote or disable another admin. Only an admin lets a disabled staff member back in, whoever disabled them.
- On a booking of their own, staff are only travelers.
- A traveler can't see a note, or tell that there is one. The exception is that their history shows a handover, which always comes with a note.

### Corrections
- Each passenger's edits are always counted from their own name first booked, so small corrections can't add up to another person without a supervisor.
- An agent's decision never gives a passenger a name that another on the booking was first booked with, has, or gets in the same decision, however its words are ordered or split.
- A spelling fix never adds or drops a word, or replaces most of any one word of the name first booked, unless only spacing or punctuation changed. Periods end words too, and the given names and the family name are judged separately.
- Once a supervisor or an admin declines any name on a booking, even one that isn't confirmed, no agent decides a request on it, for good.
- Nothing is approved until staff have confirmed the party as first booked.
- Once anyone's correction has been approved, nobody joins or leaves the party, and no name first booked changes. Before that, only a supervisor can undo a confirmation.
- Nobody starts the count again by adding the same booking twice, from any account.
- A booking has only one open request.
- Nothing that a traveler does takes their account past 200 bookings, open or closed, or 50 open requests, or a booking past 100 wordings, even with calls sent at the same moment.
- Only the traveler words a request, and a name that's approved is the one that they asked for. A requested name always stays with the passenger it was typed for.
- A decision fails if the party, or any part of the request, has changed since the decider saw it, even if it's been changed back. It also fails if the confirmation, the airline, its limit or the handover isn't what their screen showed.

### What's recorded
- A booking's history has every change to it, as it happened, with who made it and when. A note has its true author. Neither is ever edited or removed.
- The "Last worked on" line only reports work that was really done on that booking, with its true author and time. Nothing that the booking's own traveler does changes it, even if they're staff.
- A traveler's last email about a booking never gives an older outcome than one they've already been sent.

## Other rules that a user would notice

### Names
- A name is written in Latin letters, as on a passport, with up to 60 characters each for the given names and the family name. Both are needed.
- A name that's stated, confirmed or asked for is refused if it has a character that's neither counted nor a Latin accent, such as an invisible mark that turns letters around.
- It's also refused if any word of its given names, split as for a spelling fix, is one of the titles in README.md, whatever its capitals or accents. The family name isn't checked for titles.
- A name that was saved earlier is shown without its hidden characters, and is judged as it stands, so a confirmed Mr John to Mr Bob John is an added middle name. Its request can be decided, but a title has to be taken out before the name is confirmed or the request is reworded.

### Labels and counts
- An edit adds, removes or replaces a letter, or swaps two neighbors. Swapped letters aren't edited again or moved apart, so Jonh to Johan counts 3. Spaces, hyphens, apostrophes and periods count as letters. Capitals, accents and extra spaces don't count.
- An airline's limit is 0 to 9 edits, and applies to each name separately. A new limit or a new rule for labels applies at once to open requests. A closed request keeps each name's outcome, label, count and limit.
- Swapped name order means the same words in other places, where only a space ends a word.
- An added middle name is one new word after the first given name, with at least one letter from A to Z. It may not have letters on both sides of a period, so R.R. and J.-P. are larger changes.
- A swap and a middle name don't count against the limit, but either one together with any other change is a larger change.
- A spelling fix may not rewrite more than half of the given names, or of the family name, so Li to Bo is a larger change within any limit.
- In a spelling fix, spaces, hyphens and periods end words, which are compared in order. Unless only spacing or punctuation changed, no word may take more edits than half of its longer spelling, or lose more than half of its letters from A to Z. So A.J. to B.J., Tim J. to Tim B. and O'Li to O'Bo are larger changes.
- A name that would be simple is a larger change if it resembles another passenger's in one of these ways. Its edits, and the count that's then shown, go letter by letter, and a tie stays simple.
  - It has the same words as a name that they were first booked with, have now or are asking for. Words are split as for a spelling fix, and each has to come as often in both, so beside a Wei Chen, Wei Wei Chen can be simple.
  - It's a spelling fix that takes fewer edits from their name first booked than from its own.
  - It's an added middle name that does so too, and is at most two edits from theirs, whatever the airline's limit.
- The screen says which passenger a name resembles: one whose very name it is, or else one with the same words, or else the closest, and the first of them in a tie. Nobody is named if it would be a larger change anyway.
- If any other larger change is within the limit, the screen says why: a name is mostly replaced, or is added or dropped, or is too short for so much new spacing or punctuation, as with AJ to A. J.

### Bookings and requests
- A reference is 5 to 15 letters and digits, in either case. It's held while it has an open request, and for as long as it's confirmed. Anyone else who enters it is told that it's held, and nothing more.
- A traveler lists the whole party as booked, in order. Two passengers may have the same name, also in an agent's confirmation. They're numbered as the party stands now, in the history too. A booking that was saved before there were parties is a party of one.
- A request names one or more passengers, each once and in any order, with one date and one message. It's refused if any of them asks for the name they already have, or is no longer in the party, or if its day is over everywhere on Earth.
- Each request and each rewording is one wording, however many names it has, and saving the form unchanged is none.
- A call that would pass an account's or a booking's limit is refused, with the limit and what to do, and changes nothing. At or over a limit, what's saved can still be withdrawn, confirmed, handed over and decided. An account with 50 open requests can still reword them, and one with 200 bookings can still ask again on them.

### Confirming and deciding
- An agent confirms the whole party at once. They may put any name right, add passengers at the end, remove anyone who isn't in the open request, and change the airline, even to one with a higher limit. The history says who was added or removed, and names both airlines. A confirmation is refused if someone has joined or left since its form was opened.
- Undoing a confirmation keeps its additions and removals, and puts each name back as first entered, whether by the traveler or by the agent who added it.
- One decision closes a request, and approves or declines each name. Declining any needs a reason, which the traveler sees, and that passenger keeps the name they have.
- An agent may decline a request whose booking they can't confirm, which frees its reference. If another account enters it later, the desk is shown both.
- A booking that's handed over stays with the supervisors until one of them approves every name in a request on it, so withdrawing and asking again doesn't get it back to an agent.
- After a supervisor's refusal, a booking's requests are piled with those that were handed over, and the desk's screen says why. The refusal changes no label, and adds no handover or note. An agent can still confirm the booking or hand it over. What counts is the decider's role when they declined, and refusals that an earlier build saved don't count.

### Mail
- The traveler gets one email when their request is decided, which says approved, declined or partly approved.
- A booking's emails go out in the order of its decisions, also across a restart. One is given up if the relay refuses it, or after it has failed for three days. That's logged, it's never sent later, and the next one then goes. No traveler's mail waits for another's, though the relay is only given eight at a time, and one for each traveler.
- An email that was left waiting by a build that kept no order is only sent if it gives the outcome of its booking's latest decision.

### Screens
- The desk knows an account by its email address. It's warned if that has a letter other than A to Z, which could pass for one, and if the account is disabled. A disabled traveler's request can still be decided, and their email is still sent.
- The queue and the closed list have one row for a request, which says how many names it has if there are several, and says larger change if any is one. A search finds it by any of those names, as first booked or as requested. The closed list can be filtered to partly approved.
- The queue opens with the soonest flight first. Once a flight's day is over everywhere on Earth, its request is marked "Departed", and can still be decided. Until then, a day that's past at the desk shows its date, marked as urgently as "Today".
- A booking's card and its row in the queue give the author and time of the latest work, or say "Not worked on yet". Work is a confirmation, undoing one, a handover, a decision or a note, on any of that booking's requests, but the traveler's card leaves notes out. The latest is the one with the latest time, even if the server's clock was set back.
- Sorted by "Last worked on", a booking with no work is the oldest. A search doesn't look in that column.
- A word of up to 12 letters stays on one line, on a booking's card and on the letter board, on a phone too. A space, a hyphen or a period ends a word there. On the card, a name may also break after its slash, and a passenger's number stays beside the start of their name.
- Only an admin is offered a way to enable disabled staff. Only an admin can send a staff member's invitation again, or withdraw that of one who is disabled, since withdrawing frees the address.
