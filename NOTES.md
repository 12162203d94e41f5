# Notes

## Open questions
None.

## Rules that always hold
Who may see and do what:
- A **visitor** can only join, sign in or reset a password.
- A **newcomer** can fill in their own profile, and sees nobody else until they're admitted.
- A **member** has a profile, has been admitted, and isn't disabled. They see the directory, say whom they know, ask for advice, and decide about the requests that reach them.
- **Staff** admit newcomers, invite people, correct names and class years and disable accounts, and they alone see email addresses. **Admins** also give roles. Neither sees more of a request than any member would.

The network:
1. Only staff can admit, disable or enable someone. Only staff can change a member's name or class year.
2. Only you can change the rest of your profile, or say whom you know.
3. Two people are acquainted only while each says that they know the other. Someone you've ignored stays so until you say that you know them. You can always take back saying that you know someone, even while they're disabled, and it stays taken back.

Requests:

4. A request reaches someone only after everyone earlier in its chain has agreed.
5. Nobody is asked about a request twice, and nobody is asked about their own.
6. Nobody can agree, decline or answer for someone else, and a decision is final. A request stays with its holder until they decide, it's withdrawn, a week has passed, or they or its asker are disabled.
7. Whenever a request moves, its chain is made of acquainted members, and ends at one who is willing to advise in its field.
8. A request starts on the shortest chain that remains. After a refusal it takes the shortest that remains then, and it's left with none only if none does.
9. Only the asker and those whom a request has reached can read it.
10. A note is read only by its writer and by those whom the request reached through them. Advice is read only by the adviser and the asker, and thanks only by the chain that led to it.
11. The app never says who declined, who was left out, or whether anyone was. An asker sees everyone who agreed, once each and in that order, whatever has become of the request or their chain. The drawing shows only the current chain, with blanks for those who haven't agreed.
12. A new request leaves out everyone who declined an earlier one by the same asker in the same field, if that reached them less than 30 days before. It never reaches them or goes through them, and rule 8's chains are those without them.
13. An agreement carries over to a new chain. Its maker isn't asked again, and their note goes to whoever is next then. They can't take it back, and even if they remove the asker from their circle, a chain may come to them through someone else.
14. After a week of silence, a request moves on. That isn't declining, so rule 12 doesn't count it.
15. The page warns people that a member may be able to work out who is willing to advise, or who declined. With that warning, it's accepted that they can, as by unconfirming each friend in turn, or picking names to keep a request from, and watching the forecast. That works on strangers too, so the warning isn't only about people whom you know.

Room:

16. A request never reaches someone who has no room, even when several move at once. Someone has room while fewer requests than their limit have reached them in the last 30 days, whatever became of those.
17. A chain remains only while everyone in it who is still to be asked has room. Someone who has agreed to that request needs none. Having no room isn't declining, so rule 12 doesn't count it.
18. Only you see or change your limit, and only you see your count. Nobody is told that a chain went round anyone for lack of room. The profile warns that others may be able to work these out, and with that warning it's accepted that they can.

Keeping a request from someone:

19. A request never reaches someone while they're on its list. Chains go round them as under rule 17, so one can still go through them if they've already agreed, and being listed isn't declining.
20. Only its asker sees or changes a request's list, and nobody else is told that there is one. A change to it moves nothing, mails nobody and shifts no look. It's fixed once the request is answered or withdrawn.
21. An asker who adds a name is warned that it may be too late. The words are the same whoever it is, and whether or not the request has reached them, or else they'd break rule 11.
22. Typing a member's whole name offers them ahead of anyone who has another name.

Invitations:

23. Once someone is disabled, no invitation that's recorded as theirs lets anyone in.

## Other rules
- A name is the office's to change, since it's what staff admit and friends confirm. Staff correct the name, and the class year if there is one, of anyone whose account they may change, and an admin can correct their own. That changes nothing else, and is refused if either has changed since they saw it. Until an invitation is accepted, staff can correct its name by sending it again.
- Someone can change their class year until they've been admitted and have a profile, so an invited person enters it once. Their profile then shows it, and says to ask the office.
- A profile lists up to five fields. Being willing to advise covers all of them, and isn't shown to others.
- Someone whom staff invite needs no separate admission. Staff may admit themselves. Turning a newcomer away disables their account. If two staff decide about the same newcomer, the first decision stands, and neither counts if the profile has changed since they saw it.
- An invitation is judged by the role that it gives now. Changing that under Accounts isn't sending it, so it stays its last sender's.
- Turn away withdraws invitations as Disable does, and its question lists them too. One that's sent while either question is open is withdrawn without being listed, so that sending more can't hold off being disabled.
- The directory refuses a search of over 4,000 bytes, counting its filters, and so does the search for names for a list.
- A circle lists each disabled person whom its member has said that they know, confirmed or not, as not in the network just now. Nobody can newly say that they know someone who is disabled.
- Someone who says that they know you isn't told if you ignore that, and can't ask you again.
- A member has at most one open request in each field, and makes at most five in any seven days.
- The forecast on the form for asking leaves out the same people as a request would, and refuses the same names. An open form works it out again when its member's circle or the picked names change, and otherwise every 30 seconds, which is an accepted lag. The form states rule 12 in the same words to everyone.
- Among the names offered for a request's list, one that has just the accents that were typed comes before one that differs only in its accents. The year can be typed before the name or after it. Other ties go by name, and then to the older account.
- The form for asking isn't sent while a name is typed and not picked. If it's left or reloaded with names picked, its words are only quoted back and not filled in, so that it can't be sent without its list by mistake.
- Someone who is disabled while on a list still takes one of its five places, and can be taken off. Adding them again changes nothing.
- A request that has no chain stays open, and its asker can look for one again, as often as they like. The app also looks every 24 hours for 30 days, as README.md says.
- If the server is down when looks are due, it makes one when it starts, even if the 30 days have ended meanwhile. The later looks keep their times.
- A request that had no chain before the app began looking has the same words on its page as one for which it has stopped.
- A request keeps to its chain while people agree, even if a shorter one appears. If the chain has broken, it takes the shortest that remains.
- Among the shortest chains, the one with the lowest sum of the counts of those still to be asked is taken. If that ties, it's the one through the older accounts, comparing from the asker's end.
- Someone who is asked to pass a request on is told who is next, has to write a note, and can't answer it themselves. An adviser can only answer or decline.
- Above the box for a note, its writer is told that others may read it instead, so it should address nobody by name, and that they can't take back agreeing, even by removing the asker from their circle.
- If the next person agreed on an earlier chain, the holder is told that, and that their note goes past that person. If a new chain leaves the holder out, or has someone to ask before them, they're told that their note is kept for later.
- An asker can send thanks once, after the answer.
- Nothing can be edited once it's sent.
- When someone is disabled, the requests that they hold move on at once, and their own stop. If they're enabled again, they or the app's daily look can find a new chain, but whoever had the request isn't asked again.
- People are mailed when they're admitted, when a request reaches them, when theirs is answered or has no chain left, and when they're thanked. A look that finds no chain mails nobody, even if it's the last. A mail has only a link.
- Nobody is mailed while they're disabled. A mail that the relay was already holding up waits for them to be enabled, until it's 31 days old.
