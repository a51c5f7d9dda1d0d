# Out of Sorts

A word game for rival printers who share one case of metal type. A host opens a shop with a word list, a line width, and each letter's width and supply, and passes round its code. Everyone picks words until they fill a line. The app spreads the spaces, and scores long words and even spacing. An accepted line locks up its letters until it's printed, so the q that you need may be in somebody else's. The host can print the oldest line at once, and anyone in the shop can once it has waited five minutes. If the case proves too mean or too generous, the host can change a letter's supply during the page. A match has up to nine pages, whose lines can be shared out equally so that haste doesn't decide it. The highest total wins.

    stet run --watch    # serves it at http://127.0.0.1:8081
    stet prove          # proves the claims
    stet test           # runs the tests, and with --scripts the built server too
    stet release        # writes a release of the server, with the page in it, to out/

Create an account with the code that `stet run` prints in place of an email, and press "Open a shop". The form starts with a match that's ready to play, and a host can play alone. It needs Node 22.15 or later. NOTES.md has the rules.

## The word list
A host can paste in a poem. Every punctuation mark or symbol on an English keyboard counts as a space, and so do typeset hyphens and dashes, curly quotes, „ ‚ « » ‹ and ›, the ellipsis and the bullet. So "snicker-snack" gives two words. All that Unicode calls white space counts as a space too, as does the zero-width space (U+200B).

The soft hyphen (U+00AD), U+200C to U+200F, the word joiner (U+2060) and the byte-order mark (U+FEFF) are dropped before anything else is read, so they never part a word.

A word can't be set if it has:
- an apostrophe, straight or curly, with a letter directly on each side, as in "don't". The ones in "’twas" and "printers'" count as spaces.
- a digit, an accented letter or any other character that isn't from a to z, as in "r2d2" and "café".
- more than 20 letters.

A list that has such a word is refused, and the word is named. If it has a character other than a to z, a digit or an apostrophe, the refusal also gives the code of the first, such as U+FB01.

## What's proved
**The type and the lines,** for every page (src/game.stet, share/spacing.stet):
- Every letter is in the case or in exactly one waiting line, and the case never lends more than it has.
- A line that's refused, as when it has lost a letter to a rival, changes nothing on the page.
- An accepted line has only listed words, and fills the width exactly. Its spaces are inside the limits and within one unit of each other, and the wider ones come first.
- No line is called too short or too long if some spacing inside the limits would make it fit. For a line that doesn't fit, the number of units that it misses by is exact.
- No printer gets more lines into the queue than the allowance.

**Scores and the end** (share/scoring.stet, src/game.stet, src/shop.stet, src/standings.stet):
- A line scores as NOTES.md says, given the lines before it on its page. Words that have been set earn nothing, and a new word never goes unpaid.
- A page is finished just when it's full or time is called, and its queue is printed. All its type is then back in the case, and no line can be added or printed. A break follows, unless it was the last or the host has ended the match. Any match can be brought to its end by calling time, printing and ending it in the break.
- The standings list everyone who is seated or has a line on any page, once each and best first. Each has the points of their own printed lines on each page, and the sum of those as their total. One printer is placed above another just when they have a higher total. Fetching the seats, putting names to the rows, and picking a page's winner and the best line are only tested.

**The calls that play a match** (src/press.stet, src/shop_view.stet):
- A line, a print, a change of supply or a call of time is refused unless it names the latest page. A start only starts the page that it names, and the match is only ended in the break that's named. That the browser names the page that its user saw is only tested.
- A line is accepted just when its printer has a seat, the page is in play, they're under their allowance, their share isn't holding them back, the words are listed and can fill the width, the case has the letters, and the points that were sent are right. It's then saved at the back of the queue, with those words and points and the server's time.
- A share holds a printer back just when they've had it, someone seated hasn't, and the page's latest line is less than five minutes old.
- Only the host can start a page, call time or end the match. They can always call time once a page has started, and in a break they can always start the next or end the match.
- A supply is changed just when the caller is the host, the page is taking lines, and the new supply covers what the waiting lines hold. The case gains or loses the difference, and no other letter, line or page changes. The change is recorded for its notice, unless the letter had that supply already.
- A line can be printed just when it's the oldest that's waiting, and the caller is the host, or has a seat and the line has waited five minutes or more. The query behind a printer's Print button says yes in just those cases.
- Anyone who has a seat gets the shop's view. It has the match's stage, the latest page's number and case, what's left of their share, the recorded changes of supply, and every page's setup and its lines' words, spaces and scores.
- Given that view of a page in play, the server's time and listed words, `obstacle_to` finds a line ready just when the server would take it for the right points (share/readiness.stet). That the page passes it the right values, and shows the right points, is only tested.

**Joining and privacy** (src/access.stet, src/seats.stet, src/privacy.stet):
- `join` seats nobody but its caller, and only in the shop whose present code they gave. That code works until the match is over. Codes are compared by a SHA-256 fingerprint, which is only tested.
- The host can always replace the code, and nobody else can. That changes nothing else in any shop, and no seat. Drawing the new code is only tested, and only its 50 random bits keep it from repeating an earlier one.
- For someone with no seat in a shop, even an admin, nothing in it makes a difference to a shop's view, a shop's plan, a row of their list or the answer to whether they may print, or to a refusal of those. Nor does whether it exists. The proof leaves out who is seated there, timing, and the line that puts the list together.
- Only three functions can look inside a saved shop, apart from the index that finds one by its code. The one that screens use refuses anyone who has no seat there, another gives a shop's id, name and stage to whoever has its code, and the third is the rules. That doesn't cover a copy that's saved elsewhere, or the seats, which any query can read.

**For every mutation,** including any that's added later (src/state.stet):
- Only the people in a shop can change it, and all that a printer can do to it is add lines in their own name, and print one that has waited five minutes or more.
- A new line is dated by the server's clock as it's accepted.
- One change adds one line at most, and only while the page is in play. It prints one at most, the oldest that was already waiting.
- A line is never changed, removed or unprinted, unless the host deletes the whole shop, and they can't from the start of its match until it's over.
- Once a page has started, its share and its setup can't change, apart from the supply, and time that's been called stays called. A finished page never changes, though it goes with its shop.
- Only the host can change a started page's supply, and only while it's taking lines. That's for one letter at a time, and no line is added, changed or printed with it, so nobody's points change.
- The number of pages is fixed once the first has started. From then on, it takes the host and a break to save a setup for the pages to come, start another page or end the match early. A new page has no lines, and the setup that the host left for it, or else the one that the last page ended with. A match that's over stays over.
- If a page is shared out, its share is its lines divided by the number seated as it starts, rounded down and at least 1. Otherwise it has none.
- Nobody gets a line beyond their share while someone seated is short of theirs, unless five minutes have passed since the page's latest line.
- A shop opens with its founder as host, nobody else becomes one, and only the host can remove someone else. Its seats go when it does.
- Nobody can open a shop while they host 200.
- Nobody gets a seat in a shop that's gone, or whose match is over.

These rest on Stet's store, which makes one change at a time, and on its sign-in. They say nothing of a call that panics, or whose save fails. A page that's read from disk is checked for its letters, words and widths, but not for its scores or the order of its spaces.

## What's checked at each change
- Removing someone changes the shop's code. It can't be proved, since the new code is random.
- Only staff can set someone else's name.

## What's only tested
- Whole matches through the server, with drawn moves, pauses, setups and supplies, against a plain model of the rules (src/model.tests). The model doesn't change its setup in a break, which has tests of its own.
- Races. Any three drawn calls at once, and seventeen chosen races sent in each order, have to come out as they would one at a time (src/races.tests). These are samples of the ways that the server's tasks can interleave.
- Lost replies, crashes and restarts.
- That no other mutation hands out a seat without the code, since the rules can't see a call's arguments, and that no mutation's reply gives a shop away to an outsider.
- That opening, changing, leaving and deleting a shop, and removing someone from it, work when they should, and the wording of each refusal.
- Reading a word list.
- That a new supply carries on to the pages to come, that a shop keeps its latest 100 changes of supply, and that each gets its notice.
- That a shop which was saved before there were matches opens as one unshared page.
- All that the page shows, that its questions stay up while the shop changes, and that it keeps an unsent line or plan. The question about ending the match goes when its break does, the form for a supply when its page stops taking lines, and an unsent line goes with its page. Its Send button, reasons and points are compared with the server's on drawn lines (src/screens/agreeing.tests).

## Where things are
- share/ has the sums that the server and the page both do: letters, spacing, scoring, shortages, whether a line is ready and how long a game waits for someone.
- src/ is the server. Start at game.stet, which is one page, and shop.stet, which is a match of them. Then read state.stet and access.stet. src/screens/ has the tests that open the page.
- site/ is the page, which starts at site/src/app.stet.

The page uses Stet's look, icons, avatars, dialogs, menus, toasts, tooltips, relative times, list keys, drafts, sortable list and data table. It leaves out the combobox, since the word list has to stay open with its marks showing while a printer types, and tabs, since the case and the queue have to be seen together, and a paper copy needs every page. The case isn't a data table, because its compartments aren't rows.

## Accounts
Anyone can join, with a code that's mailed to their address, unless share/joining.stet says otherwise. Staff can invite members and disable them. Admins also give roles, and can demote or disable each other. Neither can see into a shop that they haven't joined. A built server sends no mail until it has the settings below, or SMTP=log to print it.

A person may host 200 shops at a time. Shops are kept in memory, so many accounts together could still fill a server, and no admin can delete their shops. Each move saves its whole shop, which takes about 80 ms on the last page of the largest match.

## Putting it online
Stet's pages are experimental, and `stet doc KNOWN.pages` lists their known bugs.

For a hosting service, run `stet release --verify --target x86_64-linux-gnu` and then `stet deploy docker`, which adds a Dockerfile and out/backup. Ship everything in out/, and give it these settings. `stet doc DEPLOY BACKUPS` has the rest.
- HOST=0.0.0.0 serves other machines, and PORT is 8080 by default. HOSTS lists the names that people call it by, separated by commas, such as notes.example.com or a router's nas.lan or nas.fritz.box. The server refuses any other, apart from an address or a local name such as localhost.
- STET_BEHIND_PROXY=https says that a proxy in front of it handles TLS. With no proxy, as on a local network, set it to `none`. Passwords and cookies then travel unencrypted.
- DATA is the folder that it saves in, which has to be on a disk that lasts. After the first start, set DATA_THERE=1, so that it won't start empty if that disk is missing. Back it up with `out/backup --from FOLDER --to NEW_FOLDER`, and never with cp.
- ADMIN_EMAIL and ADMIN_PASSWORD add an admin. Use an address that's yours, since its mail can reset the password. If no admin can sign in, a new address adds another.
- SMTP is the mail relay's HOST:PORT, and SMTP_LOGIN is user:password@HOST if it needs a login. MAIL_FROM is the sender's address, and SITE_URL is where a mail's links lead.
