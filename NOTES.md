# Notes

## Open questions
None.

## Rules that always hold
src/rules.stet checks rules 1 to 16 under these headings and numbers. Rule 17 is in src/access.stet, 18 in src/requests.stet, 19 in src/privacy.stet and src/access.tests, 20 in src/introductions.tests and src/profiles.tests, and 21 in src/name_search.tests. Search each for "Rule" and the number.

- A **visitor** can only join, sign in or reset a password.
- A **newcomer** can fill in their own profile, and sees nobody else until they're admitted.
- A **member** has a profile, has been admitted, and isn't disabled. They see the directory, say whom they know, ask for advice, and decide about the requests that reach them.
- **Staff** admit, invite, correct and disable people, and they alone see email addresses. **Admins** also give roles, and can demote or disable each other. Neither sees more of a request than any member would.

### People
1. Only staff can admit, disable or enable someone. Once someone has a profile, nobody can remove them or undo their admission.
2. Only staff can change a member's name or class year, and only you can change the rest of your profile.
3. Only you say whom you know, and two people are acquainted only while each says so. You can always take that back, even while they're disabled. Someone you've ignored stays so until you say that you know them.

### Invitations
4. Once someone is disabled, no invitation that's recorded as theirs lets anyone in.

### Whom a request reaches
5. A request reaches someone only after everyone earlier in its chain has agreed.
6. Nobody is asked about a request twice, or about their own. So an agreement carries over to a new chain, and its note goes to whoever is next then.
7. A new request **leaves out** everyone who declined an earlier one by the same asker in the same field, if that reached them less than 30 days before. For its whole life, it never reaches them or goes through them. Only declining counts, and not silence, having no room or being on a list.
8. A request never reaches someone while they're on its **list**, which has up to five members whom its asker keeps it from. Only its asker changes the list, and only while the request is open. That moves nothing, mails nobody and shifts no look.
9. A request never reaches someone who has no **room**, even when several move at once. Someone has room while their **count** is below their own **limit**. The count is how many requests reached them less than 30 days ago, whatever became of those.

### Who decides
10. Only a member makes a request, and only its asker withdraws it. One that's answered or withdrawn goes no further.
11. Only a request's **holder**, who has it now, can agree, decline or answer, and only the adviser at the end can answer. A decision is final.
12. A request stays with its holder until they decide, it's withdrawn, a week has passed, or they or its asker are disabled. It then moves on, unless it's closed.

### Chains
13. Whenever a request moves, its chain is made of acquainted members, and ends at one who is willing to advise in its field.
14. A request takes the shortest chain that remains, and is left with none only if none does. After an agreement, though, it keeps to its chain unless that has broken. A chain **remains** while it meets rule 13, and rules 6 to 9 let the request reach its adviser and everyone else in it who hasn't already agreed.
15. When a request is made or left with no chain, the app **looks** again every 24 hours from then, and sends it on if it finds one. The last look is after exactly 30 days.

### Words
16. You write only in your own name, and nothing is edited once it's sent. A request has a question, an agreement has a note, and an answer has advice.

### Who sees what
17. A question is read only by its asker and those whom it has reached. Apart from its writer, a note is read only by those whom the request reached through them, advice only by the asker, and thanks only by the chain that led to it.
18. An asker sees everyone who agreed, once each and in that order, whatever has become of the request. The drawing shows only the current chain, with blanks for those who haven't agreed.
19. The app never says who declined, who was left out or whether anyone was, who is willing to advise, or why a chain went round someone. Only you see your limit and your count, and only an asker sees their list or is told that there is one. So the warnings about refusals, about having no chain and that a name may be added too late are the same for everyone.
20. The page warns people that any member may be able to work out who is willing, who declined, and a limit or a count. With that warning, it's accepted that they can, as by unconfirming each friend in turn, or by picking strangers for a list and watching the forecast.
21. Typing a member's whole name for a list offers them ahead of anyone who has another name.

## Other rules

### The office
- Staff may admit themselves. Turning a newcomer away disables their account. If two staff decide about the same newcomer, the first decision stands, and neither counts if the profile has changed since they saw it.
- Staff correct the name and class year of anyone of a lower rank, and an admin corrects anyone's, even their own. A correction is refused if either has changed since they saw it.
- Someone whom staff invite needs no separate admission.
- An invitation belongs to whoever sent it last. Sending it again sets its name and its role to what the form shows. Changing its role under Accounts isn't sending it.
- Disabling someone withdraws their unaccepted invitations, and lowering their role withdraws those that they could no longer send, going by the role that each gives now. Undoing either restores none. If they've already accepted one as a spare account, staff have to disable that too.
- The questions before Disable and Turn away list the invitations that will be withdrawn. One that's sent while the question is open is withdrawn without being listed.
- When someone is disabled, the requests that they hold move on at once, and their own stop. Once they're enabled, a look can find those a new chain.

### Profiles and circles
- Someone can change their class year until they've been admitted and have a profile. Their profile then says to ask the office.
- A profile lists up to five fields, and being willing to advise covers all of them.
- A limit is from 0 to 50, and starts at 5. Lowering it takes away no request, and never stops its owner asking. The profile shows the count, and the home page says when there's no room.
- Someone who says that they know you isn't told if you ignore that, and can't ask you again.
- A circle lists each disabled person whom its member has said that they know, as not in the network just now. Nobody can newly say that of them.
- The directory and the search for names both refuse a search of over 4,000 bytes, counting any filters.

### Asking
- A member has at most one open request in each field, and makes at most five in any seven days. Withdrawn ones count under rule 9, so one asker can use up a friend's limit by asking and withdrawing.
- Rule 7 ignores a request's words, and being left out doesn't start the 30 days again. The form for asking states that rule.
- The form's forecast leaves out the same people as a request would, and refuses the same names. It's worked out again when the member's circle or the picked names change, and otherwise every 30 seconds.
- Withdrawing a request doesn't hide its words from those whom it has reached.
- An asker can send thanks once, after the answer.

### Passing it on
- Among the shortest chains, a request takes the one with the lowest sum of the counts of those still to be asked. If that ties, it takes the one through the older accounts, comparing from the asker's end.
- Room isn't reserved, so a chain breaks if someone farther along runs out.
- A holder who isn't the adviser is told who is next. If that person has already agreed, they're told that their note goes past them. If a new chain leaves the holder out, or has someone to ask before them, they're told that their note is kept for later.
- A note's writer is warned that others may read it instead, and that they can't take back agreeing, even by removing the asker from their circle. A chain may still come to them through someone else.
- A request that has no chain stays open, and its page says whether the app is still looking. Its asker can press Look again at any time, and being refused doesn't shift the looks.
- If the server is down when looks are due, it makes one when it starts, even if the 30 days have ended meanwhile. The later looks keep their times.

### A request's list
- Each request's list starts with just the names that were picked on the form, and the asker needn't know those people. Adding a name twice, or removing one that isn't there, changes nothing.
- The asker, and anyone who is disabled or waiting, can't be put on a list. Someone who is disabled while on one keeps their place, and can be taken off.
- Adding someone takes nothing back. They can still read a request that has reached them, and decide if they have it. If they've agreed, it can still go through them, and they still get the thanks.
- The form for asking isn't sent while a name is typed and not picked. If it's left or reloaded with names picked, its words are only quoted back, so that it can't be sent without its list by mistake.
- A member is offered if each typed word is in their name or is their class year, whatever the capitals and accents. Everyone whose whole name was typed, alone or with their year on either side, comes first. Others follow until 25 are shown, and if more match, the page suggests adding the year.
- Among those offered, a name with just the accents that were typed comes first, and other ties go by name and then to the older account. Enter takes the first, so namesakes have to be told apart by their class, work and city.

### Mail
- People are mailed when they're admitted, when a request reaches them, when theirs is answered or has no chain left, and when they're thanked. A look that finds no chain mails nobody. A mail has only a link.
- Nobody is mailed while they're disabled. A mail that the relay was already holding up waits for them to be enabled, until it's 31 days old.
