# Reviews

## 2027-01-08, second review, at 48cafbc
**I found no new bug.** The picker's bug in the review below is still open. That review was mostly about lists, so this one looked at the office, accounts, mail, profiles, the circle and upgrades.

### For the owner to decide
An owner could have wanted these, but they could hurt someone. I saw each.
- **One asker can use up a friend's whole month at once.** Ann asked in Law and withdrew, five times running. Each reached Bo, so he had no room, though he had nothing to decide. Fay, whose only chain was through Bo, then had none for 30 days, unless he raised his limit. Sending a request again is also the only way to mend a typo, and each time costs him a place.
- **A disabled admin's invitations still work.** An admin invited a spare address as an admin, and another admin then disabled them. The link still set a password, and the spare account was an admin. The invitation is listed under Accounts, but Disable doesn't mention it, and nothing says who sent it.
- **Mail is dropped once the relay has been down for three days.** After 70 hours, Bo was mailed when it came back. After 73 he never was, though the request was still waiting for him. If his week then runs out, it can never go to him again. NOTES.md says that he's mailed, and gives no limit.
- **An asker may never see who said yes.** Bo passed Ann's request on, and those after him declined. Her page then said "No chain is left", and didn't name Bo. It names only those in the current chain, though it had said "you'll see their name if they say yes", and rule 11 says the same.
- **Sending an invitation again can take away its role.** NOTES.md gives this as a way to correct a name. An admin did that for a staff invitation and left "Their role" as it came up, and the invitation became a member's. The page said only that it was on its way.
- **A friend who is disabled can't be removed from a circle.** Ann was told "That person isn't in the network." Once Bo was enabled, they were acquainted again.
- **Someone who has answered can be asked the same question at once.** Ann repeated her words after Cy's advice, and they went through Bo to Cy again. README.md accepts this.

Two small things: the directory finds nobody for `Class of 2015`, which is how cards put it, and names of 100 letters with no space make the page for passing on a request wider than a phone.

### What I tried, and found sound
- **Mail, through a real relay:** addresses with an apostrophe, a plus, capitals or accents; one address refused and one put off among good ones, with a `kill -9` before the retry; and a SITE_URL that ends in a slash.
- **The office:** 30,000 invited accounts in Chromium, where it loaded in 2 s; a double click on Admit; two corrections at once; an admin turning themselves away; joining with an expired invitation; disabling someone who is invited; and names of emoji, Chinese, direction marks or a lone accent.
- **Members' pages:** double clicks on Confirm and Ignore; Back while Decline is asking; the week ending while advice is typed; a profile saved from two places, and with a lost reply; signing out and in as someone else, in the same tab and another; a deadline in another time zone; typing over a picked name; and a few runs of random steps.
- **The directory:** bad pages, sorts and filters in its address, and paging through 3,000 members of one class with none missed or repeated.
- **The built server:** twelve agreements at once, and answers racing withdrawals; data from the first release (dcbb59f) with a request on its way; a second server on the same folder, and a journal cut short, which both refuse to start; and 600 overdue looks at a start with 3,000 members, which held up a save by 60 ms at most. A copy that backdated its looks saved those 600, and the committed server ran them.

I couldn't try out/backup or the Dockerfile, since this copy of Stet lacks the tool that `stet deploy` needs.

## 2027-01-08, at 85f471e
### Bug
**Typing someone's exact name may not offer them for a request's list, and Enter picks someone else.** Ann's shortest chain in Law begins with her boss, Ian Lee. She fills in the form for asking, and types `Ian Lee` under "Keep it from".

- **Input A.** 25 other members live in Leeds and have names that sort before his. Each is a physician, or has a name such as Brian or Diana. None is called Ian or Lee.
  - **Right answer:** Ian Lee is offered. The ticket lets her pick any member "by name", the box says "Search by name", and he's the only one who has that name.
  - **What it did:** it offered those 25, from Abe to Hana, and not him. Nothing said that there were more, so he looks like someone who isn't a member. "Add someone", on a request's page, leaves him out too. `Ian Lee 2015` finds him, but the page doesn't suggest that, and she may not know his year.
- **Input B.** Just one such member is enough: Abe, a physician in Leeds. She waits for the suggestions, presses Enter, and sends the request.
  - **Right answer:** the request is kept from Ian Lee, or else the form stops. NOTES.md has it stop for a name that's typed and not picked.
  - **What it did:** Enter replaced her words with a chip for Abe, and the request went straight to Ian Lee. The chip was her only warning. Input A ends the same way.

### For the owner to decide
These follow the ticket or the notes, but could hurt someone. I saw each.
- **A boss who is disabled just now can't be listed.** The picker says "No member matches that." Ann asked, staff enabled Bo again, and the next daily look sent him her request with no word to her. A newcomer who is waiting can't be listed either.
- **Someone who is listed after agreeing still gets what comes later.** Bo passed a request on, and Ann then listed him. Once it was answered, he was mailed about her thanks and read them. The form for thanks says that the whole chain will read them, but not that this includes someone on her list.
- **Withdrawing doesn't take the words back.** Ann listed Bo while he had her request, and withdrew it. He could still read all of it.
- **The forecast shows whether a stranger advises.** Picking Cy, whom Ann doesn't know, changed it from one introduction to two, with no request made. Rule 15 accepts this.
- **Look again has no limit, and holds up others' saves.** With 30,000 members who knew 20 people each, and no adviser, a search took about 0.65 s. While one member repeated it, another's save took up to 0.75 s, and not 2 ms.

### What I tried, and found sound
- **The built server:** outsiders, staff and a visitor on an asker's routes and on the pages that the server draws; false ids and 20,000 repeats in a list; markup, control characters and 5,000 emoji in a question; a repeated call, also after `kill -9`; 20 askers at once for an adviser's three places, and 20 names at once for a list's four; inviting again across ranks; an ADMIN_EMAIL that's taken; and the directory with 30,000 members.
- **The page, in scenes:** leaving the form by a reload, a link, Back or a closed tab, with names picked first, picked last or only typed; an outage, an ended session, a lost reply and a late repeat; a picked member being disabled; a double click on Take off; listing the next person while a holder writes their note; and pictures of the form and the profile on a phone. The name search's matching also copes with accents and curly apostrophes.

I found no fault in how chains are chosen, or in who can read a request.
