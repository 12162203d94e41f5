# Pass Along

Pass Along is a web app for an alumni network. Graduates answer a friend of a friend far more readily than a stranger, so a request for advice travels along a chain of people who know each other.

Staff admit each member, and members confirm whom they know. When someone asks for advice in a field, the app finds the shortest chain to a willing adviser. Each person in the chain passes the request on with a note or declines it, and the adviser writes back. After a refusal, or a week of silence, the app tries the shortest chain that remains.

Members can limit how many requests reach them, and an asker can keep a request from a few people, such as their boss. NOTES.md has all the rules, and defines the words that this page uses for them.

## Try it
You need Stet, and Node 22.15 or later. In a fresh copy of this folder, start an empty server:

    ADMIN_EMAIL=you@example.com ADMIN_PASSWORD=a-long-password stet run --watch

Open http://127.0.0.1:8081. In this example Ann knows Bo, and Bo knows Cy, who advises in law. You play all of them, so press **Sign out** before you change person. No mail is sent, and the terminal prints each one instead.

1. **Join as Ann.** Press **Create an account**. Enter `ann@example.com`, the name `Ann` and the password `a-long-password`, and press **Join**. Enter the code that the terminal prints under "Your code to join", and press **Join** again. Under **Class of**, enter `2015`, and press **Save profile**.
2. **Join as Bo and as Cy** in the same way, with `bo@example.com` and `cy@example.com`. Before you save Cy's profile, pick Law under **Your fields**, and turn on **I'm willing to give advice in my fields**.
3. **Admit them.** Sign in as `you@example.com`, open **Office**, and press **Admit** beside each of the three.
4. **Say who knows whom.** As Ann, open **Directory**, and press **I know them** beside Bo. Do the same as Cy. Then sign in as Bo, and press **Confirm** beside each of them.
5. **Ask, as Ann.** Press **Ask for advice**, and choose the field Law. The page says "The nearest adviser is 1 introduction away." Enter the question `Law at forty?` and the details `Is it too late?`, and press **Send request**.
6. **Pass it on, as Bo.** Open the request on the home page, and it asks "Will you pass this on to Cy?" Write the note `We rowed together.`, and press **Pass it on**.
7. **Answer, as Cy.** Open the request, which has Bo's note. Write the advice `Never too late.`, and press **Send advice**.
8. **Read the advice, as Ann.** Her request is marked "Answered". Open it to see that Bo passed it on, and that Cy wrote "Never too late."

src/readme.tests follows these steps. To run the proofs and all the tests, use `stet prove && stet test`.

## What's proved
A proof covers every input, where a test tries only some. These limits apply to all the proofs:
- They're about the server, and don't cover the page or the mail.
- They trust Stet's store and its sign-in.
- They take each person's count and role as given. So it isn't proved that a count is right, or that only an admin gives roles.
- Most of them show that nothing wrong is saved or shown, and not that a fair call succeeds.

### No change to the data can break these rules
That holds whether a person or a timer makes the change, and each is also checked as the change is saved. The numbers are those in NOTES.md.

| Rule | What's proved |
|-|-|
| 1 | Only staff admit, disable or enable people. Once someone has a profile, nobody can remove them or undo their admission, and before that only staff can. |
| 2 | Only staff change a name, or the class year in an admitted person's profile. Staff who have a profile can't do that for themselves, unless they're an admin. Only you change the rest of your profile, including your limit. |
| 3 | Only you say whom you know. Once it's saved that you've ignored someone, that stays until you say that you know them. |
| 5 | A request reaches someone only after everyone earlier in its chain has agreed. A move shows it to its new holder, and to nobody else. |
| 6 | Nobody is asked about a request twice, or about their own. |
| 7 | A request never reaches, or goes through, someone whom it left out. Who that is never changes. |
| 8 | A request is never sent to someone while they're on its list, though they can still read one that reached them earlier. Only its asker changes the list, only while the request is open, and never along with anything else in it. |
| 10 | Only a member makes a request, and only its asker withdraws it. One that's answered or withdrawn goes no further. |
| 11 | Only a request's holder can decide about it, and that's final. Only the adviser at the end can answer. |
| 12 | A request stays with its holder until they decide, its asker withdraws it or a week has passed. The week is cut short only if one of the two is no longer a member. |
| 13 | Whenever a request moves, its chain is of members who have each confirmed the next, both ways, and ends at a willing adviser in its field. |
| 16 | You write only in your own name, and what you've sent is never changed. An agreement is saved with a note, and an answer with advice. |
| | A request's record never contradicts itself about whom it has reached, what they decided and where it is now. |

### Where a request goes
| What's proved | What that leaves out |
|-|-|
| **A new request leaves out just those who have lately declined,** as rule 7 says. | |
| **A request reaches only someone whose count was below their limit,** and two can't both take their last place. | The count is taken as given. So their requests are also counted one by one at each save, which is refused if they're over the limit. |
| **The chain that's saved is a shortest one** of those that remain, and a request is marked as having none only if none does. After an agreement, it keeps to its chain unless that has broken. | |
| **The search breaks a tie** by the lowest sum of counts, and then by the order of the accounts' ids. | It's only tested that each move saves this very chain, and that older accounts' ids come first. |
| **An agreement sends a request by way of the person who was named as next.** If nobody was, the note isn't shown to whoever gets it then. | A later chain may take the note to others. |
| **An asker is told that there's no chain just when it's marked so,** and Look again then refuses them only if there's still none. | |
| **A request that has no chain keeps to its schedule.** Its first look is set for 24 hours later, and none is put off before it's due. After one that finds no chain, the next is the first daily one to come, until the 30 days are over. Between looks, only its asker can move it. | It's only tested that the server makes each look when it's due. |

### What people change
| What's proved | What that leaves out |
|-|-|
| **A request's list starts with just the names that the form sent,** which are at most five other members. Adding or removing a name changes just that name. It's refused just when NOTES.md says, whomever the request has reached. | It isn't proved that the picker finds the person whose name was typed, or that the asker's other actions leave their lists alone. |
| **A member can always take back saying that they know someone,** even someone who is disabled. Their circle lists everyone whom they've said that of, and nobody else who isn't a member. Nobody can say it of someone who isn't a member. | It's only tested that a disabled person is marked as such there. |
| **A correction changes one person's name and class year, and nothing else in the tables.** Only an admin can correct someone of their own rank or higher. Saving a profile never changes a member's year, even an admin's. | It's only tested that staff can make the corrections that they should. |

### Who sees what
| What's proved | What that leaves out |
|-|-|
| **Saved words are opened only for their readers,** who have to be signed in. Rule 17 says who those are. | It's only tested that a mail has no copy of them. |
| **Opening a request shows its asker just those who have passed it on,** once each, whatever has become of it. It also shows just the people on its list. | It's only tested that they're in the order that they agreed. |
| **Opening a request doesn't give away, even by an error,** words that you may not read, anyone's limit, or the list of a request that isn't yours. Nor does it show who else has declined, has stayed silent, was left out, has the request or is still to come. | An asker does learn who agreed and in what order, who answered, how long the chain is, whether anyone off it was asked, and whether the app is still looking. A helper learns whether it was withdrawn, or answered through them. The next two rows aren't covered by this proof. |
| **The person whom a holder is told is next** is their acquaintance, and hasn't declined, stayed silent or been left out. Either that person has room and isn't on the list, or they've already agreed and the holder is told so. | Who is next depends on refusals, limits and the list, so a holder may guess at those when it changes. |
| **Each request on the home page** is one that you may open, and shows nothing that opening it wouldn't. | It's only tested that none is missing, and that they're in order. |

A member can still work out who is willing, who declined or who has no room, from whether there's a chain, as rule 20 accepts. Whoever runs the server can read all that it saves, and its log shows who changed a list, though not the names.

## What's only tested
Everything else is only tested. That includes the following.

- **Other secrets.** Each is tested by playing a scene twice, with the secret changed.
  - No other route tells a member or staff who declined or was left out, or that thanks were sent.
  - Nor does one show a limit, a count, that a chain went round someone for lack of room, or that a request has a list.
  - No route at all shows a member someone's email address, an ignored "I know them", or which of two friends is willing to advise.
- **Requests.**
  - Fair calls succeed, the limits on asking apply, and a request does move on once its week is up.
  - A count is the number of requests that reached someone in the last 30 days, and the forecast matches the chain that a request would take. Both are compared with slow models.
  - Finding a near adviser doesn't read the whole network.
- **Lists.**
  - The picker offers the right people in the right order, on drawn names, years and crowds.
  - The form sends the names that were picked, the page warns whoever adds one, and a change mails nobody.
- **The office.**
  - Disabling someone closes their account as well as their place in the network.
  - Disabling or demoting someone withdraws just the invitations that it should, which is compared with a model. Rule 4 is also checked as each change is saved.
  - A correction shows wherever its person does.
  - A correction, or a decision about a newcomer, is refused if the record has changed since it was seen.
- **The page and the mail.**
  - Each screen shows what it should, each route turns newcomers and visitors away, and a long search is refused.
  - Each kind of mail about a request or an admission outlasts an outage of 30 days.

## How fast it is
A search for a chain reads the network only as far out as the nearest adviser, so it's slowest when it finds nobody. These times are from the built server, with 30,000 members who knew about 20 people each, and 100,000 requests in the last 30 days.

| The members' acquaintances | An adviser one introduction away | No adviser |
|-|-|-|
| They're picked at random, so chains are short. | 5 ms | 0.5 s |
| They're neighbors in one great ring, so chains are very long. | 1 ms | 2 s |

Other changes wait for a search that's part of a change, as each daily look and each Look again is. A holder's open page also repeats a search every two seconds while their chain is broken, since who is next depends on the time.

## Reading the code
The server is in src/, the page is in site/, and share/ has what both use.

| To read about | Start with |
|-|-|
| What's saved | state.stet has the tables, and network.stet says who is a member, who is acquainted and who has room. |
| The rules | rules.stet checks each change, in the order of NOTES.md, by people_rules.stet and request_rules.stet. history.stet says when a request's record is sound. |
| What people call | requests.stet is for askers, introductions.stet for those whom they reach, and profiles.stet and circle.stet for every member. |
| How a request travels | request.stet is its history, routing.stet moves it on, and chains.stet is the search. refusals.stet finds whom it leaves out. |
| What happens as time passes | moving_on.stet has the steps, looks.stet times the daily looks, and notices.stet sends the mail. |
| A request's list | The code calls it `kept_from`. kept_from_list.stet says who can be on it, and name_search.stet finds names for it. |
| Who may see what | access.stet decides, and privacy.stet proves that the queries keep to that. |
| The office | admissions.stet admits people, and people.stet has their accounts, with invitations.stet and corrections.stet. roles.stet says what each rank allows. |
| The tests | Each .tests file has one feature's tests, including those of its page. The helpers that they share are in src/testing/. |
| The page | site/src/ has a file for each screen. Its tables, pickers, menus, dialogs and toasts are Stet's own parts. The chain is drawn by hand, since no part draws one. |

## Putting it online
Stet's pages are experimental, and `stet doc KNOWN.pages` lists their known bugs.

For a hosting service, run `stet accept` if the saved types have changed, then `stet release --verify --target x86_64-linux-gnu` and then `stet deploy docker`, which adds a Dockerfile and out/backup. Ship everything in out/, and give it these settings. `stet doc DEPLOY BACKUPS` has the rest.
- HOST=0.0.0.0 serves other machines, and PORT is 8080 by default. HOSTS lists the names that people call it by, separated by commas, such as notes.example.com or a router's nas.lan or nas.fritz.box. The server refuses any other, apart from an address or a local name such as localhost.
- STET_BEHIND_PROXY=https says that a proxy in front of it handles TLS. With no proxy, as on a local network, set it to `none`. Passwords and cookies then travel unencrypted.
- DATA is the folder that it saves in, which has to be on a disk that lasts. After the first start, set DATA_THERE=1, so that it won't start empty if that disk is missing. Back it up with `out/backup --from FOLDER --to NEW_FOLDER`, and never with cp.
- ADMIN_EMAIL and ADMIN_PASSWORD add an admin, who is called "Admin" until they correct that under Office. Use an address that's yours, since its mail can reset the password. If no admin can sign in, a new address adds another.
- SMTP is the mail relay's HOST:PORT, and SMTP_LOGIN is user:password@HOST if it needs a login. MAIL_FROM is the sender's address, and SITE_URL is where a mail's links lead.

Mail about a request or an admission goes out once the relay is back, if it's still true, after an outage of up to 30 days. After a longer one it may be lost. Codes and links for passwords and joining aren't kept that long, so people may have to ask for those again.

## Data from earlier releases
This release opens the data of earlier ones. The proofs cover only its own changes, so when it starts, it checks that no request that another release saved contradicts itself. Take a backup before you upgrade, since an earlier release may refuse data that a later one has saved.

A few rules came later than the data, and treat it as follows:
- An invitation that was sent before the app recorded senders isn't withdrawn when its sender is disabled or demoted, unless it has been sent again since. When an admin leaves, look over Accounts, and withdraw theirs by hand.
- An old refusal leaves its maker out of new requests, but a request that was made before that rule leaves nobody out.
- A request that reached someone before there were limits is in their count.
- A request from before there were lists has an empty one.
- A request that had no chain before the app began its daily looks waits for Look again, and its page says that the app has stopped looking.
