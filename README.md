# Out of Sorts

A word game for rival printers who share one case of metal type. A host opens a shop with a word list, a line width, and each letter's width and supply, and passes round its code. Everyone picks words until they fill a line. The app spreads the spaces, and scores long words and even spacing. An accepted line locks up its letters until the host prints it, so the q that you need may be in somebody else's. When the page is full, the most points win.

    stet run --watch    # serves it at http://127.0.0.1:8081
    stet prove          # proves the claims
    stet test           # runs the tests, and with --scripts the built server too
    stet release        # writes a release of the server, with the page in it, to out/

Create an account with the code that `stet run` prints in place of an email, and press "Open a shop". The form starts with a game that's ready to play, and a host can play alone. It needs Node 22.15 or later. NOTES.md has the rules.

## The word list
A host can paste in a poem. Every punctuation mark or symbol on an English keyboard counts as a space, and so do typeset hyphens and dashes, curly quotes, « and », the ellipsis and the bullet. So "snicker-snack" gives two words.

A word can't be set if it has:
- an apostrophe, straight or curly, with a letter directly on each side, as in "don't". The ones in "’twas" and "printers'" count as spaces.
- a digit, an accented letter or any other character that isn't from a to z, as in "r2d2" and "café".
- more than 20 letters.

A list that has such a word is refused, and the word is named.

## What's proved
For every game, whichever code makes or changes it (src/game.stet):
- Every letter is in the case or in exactly one waiting line, and the case never lends more than it has.
- A line that's refused, as when it has lost a letter to a rival, changes nothing in the game.
- An accepted line has only listed words, and fills the width exactly. Its spaces are inside the limits, and within one unit of each other.
- An accepted line has the words and the total that were sent with it. Working out that total is only tested.
- Only the oldest waiting line can be printed, and the game never refuses to print it.

No line is called too short or too long if some spacing inside the limits would make it fit (share/spacing.stet).

For every mutation (src/state.stet):
- Only the people in a shop can change it, and all that a printer can do to it is add lines in their own name.
- A line is never changed, removed or unprinted, unless the host deletes the whole shop.
- The setup can't change once the game has started.
- Only a shop's founder is its host, and only they can remove someone else.

These rest on Stet's store, which makes one change at a time. Only three functions can look inside a saved shop. The one that screens use is proved to refuse anyone who has no seat there, another gives a shop's name and stage to whoever has its code, and the third is the rules.

## What's only tested
- Scores, standings, when a game ends, and reading a word list.
- That joining takes the shop's code, and that no reply gives a shop away to an outsider.
- Races for a letter, lost replies, crashes and restarts.
- All that the page shows. Nothing about the page is proved.

A line that hasn't been sent is only in its tab, so a reload loses it.

## Where things are
- share/ has the sums that the server and the page both do: letters, spacing, scoring and shortages.
- src/ is the server. Start at game.stet, and then state.stet and access.stet. src/screens/ has the tests that open the page.
- site/ is the page, which starts at site/src/app.stet.

The page uses Stet's look, icons, avatars, dialogs, menus, toasts, tooltips, relative times, sortable list and data table. It leaves out the combobox, since the word list has to stay open with its marks showing while a printer types, and tabs, since the case and the queue have to be seen together. The case isn't a data table, because its compartments aren't rows.

## Accounts
Anyone can join, with a code that's mailed to their address, unless share/joining.stet says otherwise. Staff can invite members and disable them. Admins also give roles, and can demote or disable each other. Neither can see into a shop that they haven't joined. A built server sends no mail until it has the settings below, or SMTP=log to print it.

## Putting it online
Stet's pages are experimental, and `stet doc KNOWN.pages` lists their known bugs.

For a hosting service, run `stet release --verify --target x86_64-linux-gnu` and then `stet deploy docker`, which adds a Dockerfile and out/backup. Ship everything in out/, and give it these settings. `stet doc DEPLOY BACKUPS` has the rest.
- HOST=0.0.0.0 serves other machines, and PORT is 8080 by default. HOSTS lists the names that people call it by, separated by commas, such as notes.example.com or a router's nas.lan or nas.fritz.box. The server refuses any other, apart from an address or a local name such as localhost.
- STET_BEHIND_PROXY=https says that a proxy in front of it handles TLS. With no proxy, as on a local network, set it to `none`. Passwords and cookies then travel unencrypted.
- DATA is the folder that it saves in, which has to be on a disk that lasts. After the first start, set DATA_THERE=1, so that it won't start empty if that disk is missing. Back it up with `out/backup --from FOLDER --to NEW_FOLDER`, and never with cp.
- ADMIN_EMAIL and ADMIN_PASSWORD add an admin. Use an address that's yours, since its mail can reset the password. If no admin can sign in, a new address adds another.
- SMTP is the mail relay's HOST:PORT, and SMTP_LOGIN is user:password@HOST if it needs a login. MAIL_FROM is the sender's address, and SITE_URL is where a mail's links lead.
