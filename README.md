# Pass Along

An alumni network in which a request for advice travels along a chain of acquaintances. Once staff have admitted you, you confirm whom you know and ask for advice in a field. The app finds the shortest chain to a willing adviser. Each person in it passes your request on with a note or declines it, and the adviser writes back. NOTES.md has the rules.

    ADMIN_EMAIL=you@example.com ADMIN_PASSWORD=a-long-password stet run --watch
    stet prove && stet test

Open http://127.0.0.1:8081, and sign in as that admin to admit people under Office. Mail, such as the code for joining, is printed until you set up a relay. Both commands need Node 22.15 or later. Staff correct names and class years there too, and the first admin, who starts as "Admin", can correct their own. Admins give roles, and can demote or disable each other.

## What's proved
The proofs are about the server, and trust Stet's store and sign-in. They don't cover the page or the mail, and most don't show that a fair call succeeds. They take each person's count and role as given. So it isn't proved that a count is right, or that only an admin gives roles.

**No change to the saved data can break these rules,** whether a person or a timer makes it. They're also checked as each change is saved:
- A request reaches someone only after everyone earlier in its chain has agreed. A move shows it to its new holder, and to nobody else.
- Nobody is asked about a request twice, or about their own.
- A request never reaches, or goes through, someone whom it left out for an earlier refusal. Who that is never changes.
- A request is never sent to someone while they're on its list. If it reached them before they were added, they can still read it.
- Only its asker changes a request's list, only while it's open, and never along with anything else in the request, such as who has it or when its next look is.
- Only the person who has a request can decide about it, and that's final. Only the adviser at the end can answer. An agreement is saved with a note, and an answer with advice.
- A request stays with its holder until they decide, its asker withdraws it or a week has passed. The week is cut short only if one of the two is no longer a member.
- Whenever a request moves, its chain is of members who have each confirmed the next, both ways, and ends at a willing adviser in its field.
- Only a member makes a request, and only its asker withdraws it. One that's answered or withdrawn goes no further.
- Only staff admit, disable or enable people. Once someone has a profile, nobody can remove them, or undo their admission. Before that, only staff can.
- Only staff change a name, or the class year in an admitted person's profile. Staff who have a profile can't do that for themselves, unless they're an admin.
- Only you change the rest of your profile, including your limit, say whom you know or write in your name, and what you've sent is never changed.
- Once it's saved that you've ignored someone, that stays until you say that you know them.

**A new request leaves out just those who have lately declined,** as rule 7 in NOTES.md says.

**A request reaches only someone whose count was below their limit,** and two can't both take their last place. As a second check, their requests are counted one by one at each save, which is refused if they're over the limit.

**A request's list starts with just the names that the form sent,** which are at most five other members. Adding or removing a name changes just that name on it. That's refused just as NOTES.md says, whomever the request has reached. Opening the request shows its asker just the people on the list. Two things aren't proved: that the picker finds the person whose name was typed, and that the asker's other actions leave their lists alone.

**The chain that's saved is a shortest one.** When a request starts or moves, it takes a shortest chain of those that remain, and it's marked as having none left only if none is. The exception is an agreement, after which it keeps to its chain unless that has broken. An asker is told that there's no chain just when it's marked so, and Look again then refuses them only if there's still none.

**The search breaks a tie as NOTES.md says:** by the lowest sum of counts, and then by the order of the accounts' ids. That each move saves this very chain among the shortest, and that older accounts' ids come first, are only tested.

**A request that has no chain keeps to its schedule.** Its first look is set for 24 hours after it's left with none. A look is never put off before it's due. If it finds no chain, the next is the first daily one that's still to come, until the 30 days are over. Between looks, only its asker can move the request. That the server makes each look when it's due is only tested.

**An agreement sends a request where its holder was told.** It goes on by way of the person who was named as next. If nobody was, the note isn't shown to whoever gets it then. Either way, a later chain may take the note to others.

**A member can always take back saying that they know someone,** even someone who is disabled. Their circle lists everyone whom they've said that of, and nobody else who isn't a member. Nobody can say it of someone who isn't a member. That a disabled person is marked as such there is only tested.

**A correction changes one person's name and class year, and nothing else in the tables.** Only an admin can correct someone of their own rank or higher. Saving a profile never changes a member's year, even an admin's.

**A request's record never contradicts itself** about whom it has reached, what they decided and where it is now. Requests that another release saved are checked when the server starts.

**Saved words are opened only for their readers,** who have to be signed in. A question is for its asker and those it has reached. Apart from its writer, a note is for just those reached through that person, advice for just the asker, and thanks for just the chain that was answered. That a mail has no copy of them is only tested.

**Opening a request shows its asker everyone who has passed it on,** once each, and lists nobody else as having done so. That holds on a new chain, with none, and once it's answered or withdrawn. That they're in the order that they agreed is only tested.

**Opening a request doesn't give these away,** even by an error:
- Words that you may not read, anyone's limit, or the list of a request that isn't yours.
- Who else has declined, has stayed silent, was left out, has the request or is still to come.

An asker does learn who agreed and in what order, who answered, how long the chain is, whether anyone off it was asked, and whether the app is still looking. A helper learns whether it was withdrawn, or answered through them. That proof leaves out two things:
- **Who a holder is told is next.** That does depend on refusals, limits and the list, so a holder may guess at those when it changes. It's proved that the next person is their acquaintance, and hasn't declined, stayed silent or been left out. Either that person has room and isn't on the list, or they've already agreed and the holder is told so.
- **The requests on the home page.** Each is proved to be one that you may open, and to show nothing that opening it wouldn't. That none is missing, and their order, are only tested.

## What's only tested
Everything else, including:
- That no other route tells a member or staff who declined or was left out, or that thanks were sent. The same goes for a limit, a count, that a chain went round someone for lack of room, and that a request has a list. Each is tested by playing a scene twice, with the secret changed.
- That no route, including opening a request, shows a member someone's email address, an ignored "I know them", or which of two friends is willing to advise. These are tested in the same way.
- That a count is the number of requests that reached someone in the last 30 days, which is compared with a slow model.
- That the forecast on the form for asking matches the chain that a request would take.
- Whom the list's picker offers, and in what order, on drawn names, years and crowds.
- That a change to a list mails nobody, that the form sends the names that were picked, and that the page warns whoever adds one.
- That fair calls succeed, and that a request does move on once its week is up.
- That disabling someone closes their account as well as their place in the network.
- That disabling or demoting someone withdraws just the invitations that it should, which is compared with a model on drawn events. That no disabled sender's is left open is also checked as each change is saved.
- That staff can make the corrections that they should, that one shows wherever its person does, and that it's refused if the name or year has changed since it was seen.
- That a decision about a newcomer counts only while their application is as it was seen.
- That a long directory search is refused, and that finding a near adviser doesn't read the whole network.
- That each kind of mail about a request or an admission outlasts an outage of 30 days.
- The page, the mail, the limits on asking, and that each route turns newcomers and visitors away.

A member can still work out who is willing, who declined or who has no room, from whether there's a chain, and picking names for a list lets them try that on strangers (see NOTES.md). Whoever runs the server can read all that it saves, and its log shows who changed a list, though not the names.

A search reads the network only as far out as the nearest adviser. With 30,000 members who knew 20 people each, and 100,000 requests, finding one who was one introduction away took 10 ms. Finding that there was none took 0.8 s, and other changes wait for a search that's part of a change. Each daily look is such a search. A holder's open page also repeats one every two seconds while their chain is broken, since who is next depends on the time.

## Reading the code
- src/request.stet is a request's history, src/refusals.stet finds whom it leaves out, src/kept_from_list.stet says who can be on its list, src/name_search.stet finds names for that, src/routing.stet moves it on, and src/chains.stet is the search. src/moving_on.stet has what happens as time passes, and src/looks.stet times the daily looks.
- src/state.stet has the tables, and src/rules.stet checks each change to them, by src/people_rules.stet, src/request_rules.stet and src/history.stet.
- src/access.stet says who may see what, and src/privacy.stet proves that the queries keep to it.
- src/requests.stet is what an asker calls, and src/introductions.stet is for the people they reach.
- src/people.stet is the office's, with src/invitations.stet and src/corrections.stet, and src/roles.stet says what each rank allows.
- site/src/ has a file for each screen. Its tables, pickers, menus, dialogs and toasts are Stet's own parts. The chain is drawn by hand, since no part draws one.

## Putting it online
Stet's pages are experimental, and `stet doc KNOWN.pages` lists their known bugs.

For a hosting service, run `stet accept` if the saved types have changed, then `stet release --verify --target x86_64-linux-gnu` and then `stet deploy docker`, which adds a Dockerfile and out/backup. Ship everything in out/, and give it these settings. `stet doc DEPLOY BACKUPS` has the rest.
- HOST=0.0.0.0 serves other machines, and PORT is 8080 by default. HOSTS lists the names that people call it by, separated by commas, such as notes.example.com or a router's nas.lan or nas.fritz.box. The server refuses any other, apart from an address or a local name such as localhost.
- STET_BEHIND_PROXY=https says that a proxy in front of it handles TLS. With no proxy, as on a local network, set it to `none`. Passwords and cookies then travel unencrypted.
- DATA is the folder that it saves in, which has to be on a disk that lasts. After the first start, set DATA_THERE=1, so that it won't start empty if that disk is missing. Back it up with `out/backup --from FOLDER --to NEW_FOLDER`, and never with cp.
- ADMIN_EMAIL and ADMIN_PASSWORD add an admin. Use an address that's yours, since its mail can reset the password. If no admin can sign in, a new address adds another.
- SMTP is the mail relay's HOST:PORT, and SMTP_LOGIN is user:password@HOST if it needs a login. MAIL_FROM is the sender's address, and SITE_URL is where a mail's links lead.

Mail about a request or an admission goes out once the relay is back, if it's still true, after an outage of up to 30 days. After a longer one it may be lost. Codes and links for passwords and joining aren't kept that long, so people may have to ask for those again.

## Data from earlier releases
This release opens the data of every earlier one. Take a backup before you upgrade, since an earlier release may refuse data that a later one has saved. A few rules came later than the data, and treat it as follows:
- An invitation that was sent before the app recorded senders isn't withdrawn when its sender is disabled or demoted, unless it has been sent again since. When an admin leaves, look over Accounts, and withdraw theirs by hand.
- An old refusal leaves its maker out of new requests, but a request that was made before that rule leaves nobody out.
- A request that reached someone before there were limits is in their count.
- A request from before there were lists has an empty one.
- A request that had no chain before the app began its daily looks waits for Look again, and its page says that the app has stopped looking.
