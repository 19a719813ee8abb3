# Notes

## Open questions
- **Should a supervisor's refusal follow a reference to another account?** It doesn't, just as a handover doesn't. Declining a booking that isn't confirmed frees its reference, and if a second account then enters it, an agent may decide that entry, and is shown the first. A confirmed booking keeps its reference, so this can't happen to one.
- **Is Mary Ann the same name as Maryann?** The ticket says both that words are split as for a spelling fix, and that an agent never gives a passenger another's name however its words are split. The second is taken to mean a split between given and family names, or by a hyphen or a period in place of a space. So words that are run together are another word, one edit away. Beside a Maryann Smith, Mary to Mary Ann is a larger change, but Mari Ann to Mary Ann is a tie, and stays a spelling fix.

## Decided
The brief left these open, and the owner has settled them.

- **Where do bookings come from?** The app has no link to a reservation system. A traveler types the booking's reference, airline and names, and an agent confirms them against the reservation, and checks that it belongs to the traveler's email address. Staff pass an approved name on to the airline themselves.
- **What about a booking with several passengers?** A reference stands for a party of 1 to 9, in order, and the traveler lists them all as booked. Two may have the same name. A booking that was saved before there were parties is a party of one. References are taken never to be reused.
- **How does someone who was left off a party get onto it?** Only by an agent's confirmation. Once a correction is approved they can't join, and the team handles them outside the app.
- **May an agent confirm two passengers under one name?** Yes, since they're copying the reservation. The rule that an agent never gives a passenger another's name is about decisions.
- **Do a swap and a middle name count against the airline's limit?** No, since no letter of the booked name is respelled. But either one together with any other change is a larger change.
- **Is every change within the limit small?** No. Two edits turn Li into Bo, so a spelling fix may not rewrite more than half of the given names, or of the family name. Each of those two must also either keep its letters, ignoring spaces, hyphens, apostrophes and periods, or keep its number of words, with none needing more edits than half the length of its longer spelling. Here words are split at spaces, hyphens and periods, and compared in order.
- **Does a period end a word?** For a spelling fix it does, so A.J. to B.J. is a larger change. An added middle name may not have letters on both sides of a period, so John to John R.R. is one too. For swapped order, only a space ends a word.
- **Is a title a first name?** Titles aren't part of a name here. Given names are refused if any word, split as for a spelling fix, is a title in README.md's list, in capitals or not. That goes for a name that's stated, confirmed or asked for. The family name isn't checked. Names already saved still open, and their requests can be decided.
- **Does a title that was confirmed earlier send its requests to a supervisor?** No, saved names are judged as they stand. So a request from Mr John to Mr Bob John that was already confirmed is still an added middle name, and Mr John to Mo John is a spelling fix. Until a correction is approved, a supervisor can undo the confirmation, and the title then has to be left out.
- **What if a name resembles another passenger's?** A name that would be simple is a larger change if it has the same words as one that another passenger was first booked with, has now or is asking for. Order doesn't matter, nor which words are given names, and words are split as for a spelling fix. So is a spelling fix that takes fewer edits from another's name first booked than from its own, and an added middle name that does, if it's at most two edits from theirs, whatever the airline's limit. A tie stays simple. These edits, and the count that's then shown, go letter by letter, and the screen says which passenger it resembles.
- **Is Tim J. to Tim B. a spelling fix?** No, it's a larger change, as Tim J to Tim B is.
- **May agents read a supervisor's notes?** Yes. The brief hides them only from travelers.
- **Does a note move the traveler's "Last worked on" line?** No, never, since a new name or time with nothing in the history would tell them that there's a note. It counts only on the desk's card and in the queue. So the traveler's line can be older than the desk's, or say "Not worked on yet" when there's only a note.
- **How much may one account ask for?** An account may have 200 bookings, open or closed, and 50 open requests, however they were opened. A booking may have 100 wordings in all. Each request and each rewording is one, however many names it has, and saving the form unchanged is none. Anything more is refused, with the limit and what to do, and changes nothing. At or over a limit, what's saved stays, and can still be withdrawn, confirmed, handed over and decided. An account with 50 open can still reword them, and one with 200 bookings can still ask again on them.
- **Who may enable a disabled account?** Only an admin may enable an agent, a supervisor or an admin, whoever disabled them, and the screen offers it to nobody else. Any staff may enable a traveler.
- **May a traveler see that their booking was handed to a supervisor?** Yes, in its history. Every handover comes with a note, so they may infer that this one exists, though nothing of what it says or of any other.
- **Does a handover follow a reference to another account?** No. If a booking is withdrawn before it's confirmed and entered from a second account, an agent can approve it, and is shown the first attempt. Likewise, staff who once entered a reference as their own may decide it for another account.
- **May an agent put the airline right without a supervisor?** Yes, when they confirm, even to one with a higher limit. The history names both airlines.

## Rules that must always hold

### Who may see and do what
- A **traveler** sees only their own bookings. They ask for a correction, and can reword or withdraw it until it's decided.
- An **agent** sees everyone's requests, confirms the party as first booked, decides a request if every name in it is simple, and can hand one to a supervisor.
- A **supervisor** also decides the rest, writes notes, and sets each airline's limit.
- All staff see who has an account, and can invite travelers and disable anyone of a lower rank.
- An **admin** also gives out the roles. Only an admin lets a disabled staff member back in.
- On a booking of their own, staff are only travelers.

### Corrections
- Each passenger's edits are always counted from their own name first booked, so small corrections can't add up to another person without a supervisor.
- An agent can never give a passenger a name that another on the booking was first booked with, has, or gets in the same decision, however its words are ordered or split.
- An agent can never approve, as a spelling fix, a request that replaces most of any one word of the name first booked, with periods ending words too, unless only spacing or punctuation changed.
- A spelling fix never adds or drops a word, unless only spacing or punctuation changed. In both of these rules, the given names and the family name are judged separately.
- Once a supervisor or an admin declines any name on a booking, no agent decides a request on it, for good.
- Nothing is approved until staff have confirmed the party as first booked.
- Once anyone's correction has been approved, nobody joins or leaves the party, and no name first booked changes. Before that, only a supervisor can undo a confirmation.
- Nobody starts the count again by adding the same booking twice, from any account.
- A booking has only one open request.
- Nothing that a traveler does takes their account past 200 bookings or 50 open requests, or a booking past 100 wordings, even with calls sent at the same moment.
- Only the traveler words a request, and a name that's approved is the one that they asked for. A requested name always stays with the passenger it was typed for.
- A decision fails if the party, or any part of the request, has changed since the decider saw it, even if it's been changed back.
- A traveler can't see a note, or tell that there is one, apart from what a handover implies.
- A booking's history has every change to it, as it happened, with who made it and when. A note has its true author.
- A booking's history and its notes are never edited or removed.
- A traveler's last email about a booking never gives an older outcome than one they've already been sent.

### When the desk last worked on a booking
- The line only reports work that was really done on that booking, with its true author and time.
- Nothing that a booking's own traveler does changes its line, even if they're staff.

## Other rules that a user would notice
- A name is written in Latin letters, as on a passport, with up to 60 characters each for the given names and the family name. Both are needed.
- A name is refused if it has a character that's neither counted nor a Latin accent, such as an invisible mark that turns letters around. If one was saved earlier, the name is shown without it.
- A title is refused with an accent too, as in Míss. If a title was saved earlier, it has to be taken out before that name is confirmed, or its request is reworded.
- A request names one or more passengers, each once, with one date and one message. It's refused if any of them asks for the name they already have, or is no longer in the party. The order of its names doesn't matter.
- An agent confirms the whole party at once. They may put any name right, add passengers at the end, and remove anyone who isn't in the open request. The history says who was added or removed. A confirmation is refused if someone has joined or left since its form was opened.
- Undoing a confirmation keeps its additions and removals, and puts each name back as first entered, whether by the traveler or by the agent who added it.
- Passengers are numbered as the party stands now, in the history too.
- An edit adds, removes or replaces a letter, or swaps two neighbors. Swapped letters aren't edited again or moved apart, so Jonh to Johan counts 3. Spaces, hyphens, apostrophes and periods count as letters. Capitals, accents and extra spaces don't count.
- In a spelling fix, no word may lose more than half of its letters from A to Z, unless only spacing or punctuation changed. So O'Li to O'Bo is a larger change.
- Swapped name order means the same words in other places.
- Two names only have the same words if each word comes as often in both. So beside a Wei Chen, Wei Wei Chen can be simple.
- An added middle name is one new word after the first given name, with at least one letter from A to Z. A second one is a larger change, even if other punctuation stands beside the period between them, as in J.-P.
- If a name resembles several passengers', the screen names one whose very name it is, or else one with the same words, or else the closest, and the first of them in a tie. Nobody is named if it would be a larger change anyway.
- If any other larger change is within the limit, the screen says why: a name is mostly replaced, or is added or dropped, or is too short for so much new spacing or punctuation, as with AJ to A. J.
- An airline's limit is 0 to 9 edits. A new limit or a new rule for labels applies at once to open requests. It applies to each name separately, and a closed request keeps each name's outcome, label, count and limit.
- A reference is 5 to 15 letters and digits, in either case. It's held while it has an open request, and for as long as it's confirmed. Anyone else who enters it is told that it's held, and nothing more.
- A decision also fails if the confirmation, the airline or its limit isn't what the screen showed, or if the booking has been handed over since.
- The desk knows an account by its email address, and is warned if that has a letter other than A to Z, which could pass for one.
- The desk's screen says, beside that address, if the account is disabled. Its request can still be decided, and its email is sent as usual.
- An agent may decline a request whose booking they can't confirm, which frees its reference. If another account enters it later, the desk is shown both.
- One decision closes a request, and approves or declines each name. Declining any needs a reason, which the traveler sees, and that passenger keeps the name they have.
- An agent can hand over any open request, even one that a supervisor has to decide anyway.
- A booking that's handed to the supervisors stays with them until one of them approves every name in a request on it, so withdrawing and asking again from the same account doesn't get it back to an agent.
- After a supervisor's refusal, even of a booking that isn't confirmed, its requests are piled with those that were handed over, and the desk's screen says why. Labels don't change, and no handover or note is added. An agent can still confirm it or hand it over. What counts is the decider's role when they declined.
- A request can't be made for a day that's over everywhere on Earth. One that's already open is then marked "Departed" in the queue, and can still be decided. Until then, a day that's past at the desk shows its date, marked as urgently as "Today".
- The traveler gets one email when their request is decided, which says approved, declined or partly approved.
- A booking's emails go out in the order of its decisions, also across a restart. One is given up if the relay refuses it, or after it has failed for three days. That's logged, it's never sent later, and the next one then goes. No traveler's mail waits for another's, though the relay is only given eight at a time, and one for each traveler.
- An email that was left waiting by a build that kept no order is only sent if it gives the outcome of its booking's latest decision.
- The queue and the closed list have one row for a request, which says how many names it has if there are several, and says larger change if any is one. A search finds it by any of those names, as first booked or as requested. The closed list can be filtered to partly approved.
- Work is a confirmation, undoing one, a handover, a decision or a note, on any of that booking's requests. A booking's card and its row in the queue give the author and time of the latest, or say "Not worked on yet". The traveler's card leaves notes out.
- The latest work is the one with the latest time, even if the server's clock was set back in between.
- The queue opens with the soonest flight first. Sorted by "Last worked on", a booking with no work is the oldest. A search doesn't look in that column.
- On a booking's card, a name may break after its slash, a word of up to 12 letters stays whole, and a passenger's number stays beside the start of their name.
- The letter board keeps a word of up to 12 letters on one line, on a phone too. A space, a hyphen or a period ends a word there.
- Only an admin can send a staff member's invitation again, or withdraw that of one who is disabled, since withdrawing frees the address.
