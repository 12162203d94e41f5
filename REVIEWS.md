# Reviews

## 2027-01-08, at 85f471e
### Bug
**Typing someone's exact name may not offer them for a request's list, and Enter picks someone else.** Ann's shortest chain in Law begins with her boss, Ian Lee. She fills in the form for asking, and types `Ian Lee` under "Keep it from".

- **Input A.** 25 other members live in Leeds and have names that sort before his. Each is a physician, or has a name such as Brian or Diana. None is called Ian or Lee.
  - **Right answer:** Ian Lee is offered. The ticket lets her pick any member "by name", the box says "Search by name", and he's the only one who has that name.
  - **What it did:** it offered those 25, from Abe to Hana, and not him. Nothing said that there were more, so he looks like someone who isn't a member. "Add someone", on a request's page, leaves him out too. `Ian Lee 2015` finds him, but the page doesn't suggest that, and she may not know his year.
- **Input B.** Just one such member is enough: Abe, a physician in Leeds. She waits for the suggestions, presses Enter, and sends the request.
  - **Right answer:** the request is kept from Ian Lee, or else the form stops. NOTES.md has it stop for a name that's typed and not picked.
  - **What it did:** Enter replaced her words with a chip for Abe, and the request went straight to Ian Lee. The chip was her only warning. Input A ends the same way.

### For the owner to decide
These follow the ticket or the notes, but could hurt someone. I saw each.
- **A boss who is disabled just now can't be listed.** The picker says "No member matches that." Ann asked, staff enabled Bo again, and the next daily look sent him her request with no word to her. A newcomer who is waiting can't be listed either.
- **Someone who is listed after agreeing still gets what comes later.** Bo passed a request on, and Ann then listed him. Once it was answered, he was mailed about her thanks and read them. The form for thanks says that the whole chain will read them, but not that this includes someone on her list.
- **Withdrawing doesn't take the words back.** Ann listed Bo while he had her request, and withdrew it. He could still read all of it.
- **The forecast shows whether a stranger advises.** Picking Cy, whom Ann doesn't know, changed it from one introduction to two, with no request made. Rule 15 accepts this.
- **Look again has no limit, and holds up others' saves.** With 30,000 members who knew 20 people each, and no adviser, a search took about 0.65 s. While one member repeated it, another's save took up to 0.75 s, and not 2 ms.

### What I tried, and found sound
- **The built server:** outsiders, staff and a visitor on an asker's routes and on the pages that the server draws; false ids and 20,000 repeats in a list; markup, control characters and 5,000 emoji in a question; a repeated call, also after `kill -9`; 20 askers at once for an adviser's three places, and 20 names at once for a list's four; inviting again across ranks; an ADMIN_EMAIL that's taken; and the directory with 30,000 members.
- **The page, in scenes:** leaving the form by a reload, a link, Back or a closed tab, with names picked first, picked last or only typed; an outage, an ended session, a lost reply and a late repeat; a picked member being disabled; a double click on Take off; listing the next person while a holder writes their note; and pictures of the form and the profile on a phone. The name search's matching also copes with accents and curly apostrophes.

I found no fault in how chains are chosen, or in who can read a request.
