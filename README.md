# Pass Along

An alumni network in which a request for advice travels along a chain of acquaintances. Once staff have admitted you, you confirm whom you know and ask for advice in a field. The app finds the shortest chain to a willing adviser. Each person in it passes your request on with a note or declines it, and the adviser writes back. NOTES.md has the rules, and the questions that the spec left open.

    ADMIN_EMAIL=you@example.com ADMIN_PASSWORD=a-long-password stet run --watch
    stet prove && stet test

Open http://127.0.0.1:8081, and sign in as that admin to admit people under Office. Mail, such as the code for joining, is printed until you set up a relay. Both commands need Node 22.15 or later. Admins give roles, and can demote or disable each other.

## What's proved
- A request is put on a shortest chain of those that remain when it starts and after each refusal, and the search says that none is left only if none is. That each mutation calls for the search and saves its answer is only tested.
- No mutation or job can break these rules, which are also checked as each change is saved:
  - A request reaches someone only after everyone earlier in its chain has agreed.
  - Nobody is asked about a request twice, or about their own.
  - Only the person who has a request can agree to it or decline it, and their decision is final.
  - Whenever a request moves, its chain is of members who have each confirmed the next, both ways, and ends at a willing adviser in its field.
  - Only a member makes a request, and only they withdraw it. One that's answered or withdrawn goes no further.
  - Only staff admit people. Only you change your profile, say whom you know or write in your name, and what you've sent is never changed.
- Only two functions can open what people have written. They give a question only to its asker and those it has reached. Apart from its writer, they give a note only to those reached through that person, advice only to the asker, and thanks only to the chain that was answered. That each query passes them the real caller is only tested.

## What's only tested
Everything else, including the page, the mail, the week's deadline, the limits on asking, what newcomers and strangers are refused, and that an asker isn't told who declined. In a small network they may still guess, and whoever runs the server can read all that it saves.

Each search reads the whole network. That took about 0.1 s with 5,000 members who knew 20 people each.

## Reading the code
- src/request.stet is a request's history, src/routing.stet moves it on, and src/chains.stet is the search.
- src/state.stet has the tables and, with src/request_rules.stet, the rules. src/access.stet says who may see what.
- src/requests.stet is what an asker calls, and src/introductions.stet is for the people they reach.
- site/src/ has a file for each screen. Its tables, field picker, menus, dialogs and toasts are Stet's own parts. The chain is drawn by hand, since no part draws one.

## Putting it online
Stet's pages are experimental, and `stet doc KNOWN.pages` lists their known bugs.

For a hosting service, run `stet accept` if the saved types have changed, then `stet release --verify --target x86_64-linux-gnu` and then `stet deploy docker`, which adds a Dockerfile and out/backup. Ship everything in out/, and give it these settings. `stet doc DEPLOY BACKUPS` has the rest.
- HOST=0.0.0.0 serves other machines, and PORT is 8080 by default. HOSTS lists the names that people call it by, separated by commas, such as notes.example.com or a router's nas.lan or nas.fritz.box. The server refuses any other, apart from an address or a local name such as localhost.
- STET_BEHIND_PROXY=https says that a proxy in front of it handles TLS. With no proxy, as on a local network, set it to `none`. Passwords and cookies then travel unencrypted.
- DATA is the folder that it saves in, which has to be on a disk that lasts. After the first start, set DATA_THERE=1, so that it won't start empty if that disk is missing. Back it up with `out/backup --from FOLDER --to NEW_FOLDER`, and never with cp.
- ADMIN_EMAIL and ADMIN_PASSWORD add an admin. Use an address that's yours, since its mail can reset the password. If no admin can sign in, a new address adds another.
- SMTP is the mail relay's HOST:PORT, and SMTP_LOGIN is user:password@HOST if it needs a login. MAIL_FROM is the sender's address, and SITE_URL is where a mail's links lead.
