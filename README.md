# Out of Sorts

Out of Sorts is a word game for rival printers who share one case of metal type. It's a web app with a server of its own, which a group of friends sign in to. Everyone picks words until they fill a line, and scores for long words and even spacing. A line locks up its letters until it's printed, so the q that you need may be in somebody else's.

## Try it
You need Stet, and Node 22.15 or later. A host can play alone, so one account is enough.

1. Start the server from this folder, and wait until it says to open its address.

       stet run --watch

2. Open http://127.0.0.1:8081, and press "Create an account". Enter `ann@example.com`, the name `ann` and the password `a-long-password`, and press "Join".
3. The server prints a code in place of an email, under "Your code to join". Enter it, and press "Join" again.
4. Press "Open a shop". The form is ready to play as it is, so press "Open the shop", and then "Start the game".
5. Pick these words from the list, or type each with a space after it.

   | Word | the | quick | fox | prints | a | pamphlet |
   |-|-|-|-|-|-|-|
   | Points | 9 | 25 | 9 | 36 | 1 | 64 |

   Their letters take 110 of the line's 120 units, so you read "It fits, with even spaces of 2." The line is worth "216 points: 144 for words and 72 for even spacing".
6. Press "Send to the press". Your line joins the queue, and the case says "Out of q, x".
7. Press "Print line 1". The line appears on page 1, its letters go back to the case, and the standings give you 216 points.

## How to play
A *shop* is where a group of printers play one *match*, which has from one to nine *pages* of lines.

1. **Gather.** Whoever opens a shop is its host, and may play too. They choose the words, the width of a line, the limits on a space, and each letter's width and supply. The others join with the shop's code, at any time until the match is over. The host starts each page.
2. **Fill a line.** Pick words from the list. The app spreads the spaces to fill the width, but only inside the limits, so a line of one word has to fill it by itself.
3. **Go long, and go even.** A word scores its length times itself, the first time that anyone sets it on the page. After that it can still fill a line. Three words or more with equal spaces earn half as much again, rounded down.
4. **Send it to the press.** Your line waits in a queue, and locks up its letters until it's printed. If the case is short of even one, the line takes none. The host limits how many lines each printer may have waiting, and can pick a letter in the case to change its supply.
5. **Print.** The host can print the oldest line at once, and anyone in the shop can once it has waited five minutes. That frees its letters, and adds its points to the standings.
6. **Mind your share.** The host can have the lines shared out equally, so that haste doesn't decide the match. You can then go beyond your share only once everyone has had theirs, or after five minutes without a new line.
7. **Win.** A page takes lines until it's full or the host calls time, and is finished when its queue has been printed. In the break that follows, the host can change the setup, start the next page or end the match. Each page begins with a full case, and every word scores afresh. The highest total wins, and equal totals share a place.

NOTES.md has the finer rules.

### The word list
A host can paste in a poem. Every punctuation mark or symbol on an English keyboard counts as a space, and so do typeset hyphens and dashes, curly quotes, „ ‚ « » ‹ and ›, the ellipsis and the bullet. So "snicker-snack" gives two words. All that Unicode calls white space counts as a space too, as does the zero-width space (U+200B).

The soft hyphen (U+00AD), U+200C to U+200F, the word joiner (U+2060) and the byte-order mark (U+FEFF) are dropped before anything else is read, so they never part a word.

A word can't be set if it has:
- an apostrophe, straight or curly, with a letter directly on each side, as in "don't". The ones in "’twas" and "printers'" count as spaces.
- a digit, an accented letter or any other character that isn't from a to z, as in "r2d2" and "café".
- more than 20 letters.

A list that has such a word is refused, and the word is named. If it has a character other than a to z, a digit or an apostrophe, the refusal also gives the code of the first, such as U+FB01.

## Known limits
- An unsaved setup shows a supply that the host has since changed in the case, and either answer to the conflict loses a change.
- A ready-made list doesn't replace the supply while the line width is blank.
- With a browser font of 20, a window 1,100 wide has neither the short letters nor Print under the line.
- On a phone, "How to play" opens at its end.
- In a dark high-contrast theme, printed lines are all but invisible, and finishers aren't marked.

## What's proved, and what's only tested
Stet's prover checks these rules of the server for every input:
- Every letter is in the case or in exactly one waiting line, and a line that's refused takes none.
- An accepted line fills the width exactly, with every space inside the limits, and gets the right points. The totals and places follow from the printed lines.
- A line, a print and each of the host's moves in a match work just when the rules allow, and a finished page never changes.
- Someone who has no seat in a shop can't change it, except to join, and is sent none of its lines or its setup when they ask to see it.

Everything that the browser shows or keeps is only tested. So are reading a word list, the wording of refusals, races, lost replies and restarts. The proofs take Stet's sign-in and its store on trust, and say nothing of a call that panics or whose save fails. Several have caveats of their own, which are under [The checks in full](#the-checks-in-full).

Run `stet prove --thorough` for the proofs, and `stet test --thorough --scripts` for the tests. A change has to pass both.

## Where things are
In the code, a *match* is what a shop plays, a *page* is always a page of type, and the *browser* is what shows them. Only the screen's wording says "game".

- share/ has what the server and the browser both work out, such as spacing, scores, shortages and whether a line is ready.
- src/ is the server. Start at page.stet, which is one page, and shop.stet, which is a match of them. press.stet has the moves, and refusals.stet the reasons for turning one down. access.stet says who may do what, and state.stet has the rules for every saved change.
- site/src/ is what runs in the browser, and starts at app.stet. A match is played in shop_screen.stet, and a shop is planned in plan_screens.stet. unsent.stet follows a line until it's accepted, and phrases.stet has the wording that screens share.
- Tests are beside the code that they test, and those that open a browser are in src/screens/, by subject. They share the helpers in src/scenes.tests and src/screens/tabs.tests, and the two plans in share/plan.tests. test/largest_match.py plays the largest match on the built server.

The screens use Stet's look, icons, avatars, dialogs, menus, toasts, tooltips, relative times, list keys, drafts, sortable list and data table. They leave out the combobox, since the word list has to stay open with its marks showing while a printer types, and tabs, since the case and the queue have to be seen together, and a paper copy needs every page. The case isn't a data table, because its compartments aren't rows.

## Accounts
Anyone can join, with a code that's mailed to their address, unless share/joining.stet says otherwise. Staff can invite members and disable them. Admins also give roles, and can demote or disable each other. Neither can see into a shop that they haven't joined. A built server sends no mail until it has the settings below, or SMTP=log to print it.

A person may host 200 shops at a time. Shops are kept in memory, so many accounts together could still fill a server, and no admin can delete their shops. Each move saves its whole shop, which takes about 80 ms on the last page of the largest match.

## Putting it online
`stet release` writes a release of the server, with the site in it, to out/. Stet's support for browsers is experimental, and `stet doc KNOWN.pages` lists its known bugs.

For a hosting service, run `stet release --verify --target x86_64-linux-gnu` and then `stet deploy docker`, which adds a Dockerfile and out/backup. Ship everything in out/, and give it these settings. `stet doc DEPLOY BACKUPS` has the rest.
- HOST=0.0.0.0 serves other machines, and PORT is 8080 by default. HOSTS lists the names that people call it by, separated by commas, such as notes.example.com or a router's nas.lan or nas.fritz.box. The server refuses any other, apart from an address or a local name such as localhost.
- STET_BEHIND_PROXY=https says that a proxy in front of it handles TLS. With no proxy, as on a local network, set it to `none`. Passwords and cookies then travel unencrypted.
- DATA is the folder that it saves in, which has to be on a disk that lasts. After the first start, set DATA_THERE=1, so that it won't start empty if that disk is missing. Back it up with `out/backup --from FOLDER --to NEW_FOLDER`, and never with cp.
- ADMIN_EMAIL and ADMIN_PASSWORD add an admin. Use an address that's yours, since its mail can reset the password. If no admin can sign in, a new address adds another.
- SMTP is the mail relay's HOST:PORT, and SMTP_LOGIN is user:password@HOST if it needs a login. MAIL_FROM is the sender's address, and SITE_URL is where a mail's links lead.

## The checks in full
### What's proved
The proofs are about the server, and what the browser shows is only tested.

**The type and the lines** (src/page.stet, share/spacing.stet):
- Every letter is in the case or in exactly one waiting line, and the case never lends more than it has.
- A line that's refused, as when it has lost a letter to a rival, changes nothing on the page.
- An accepted line has only listed words, and fills the width exactly. Its spaces are inside the limits and within one unit of each other, and the wider ones come first.
- No line is called too short or too long if some spacing inside the limits would make it fit. For a line that doesn't fit, the number of units that it misses by is exact.
- No printer has more lines waiting at once than the host allows.

**Scores and the end** (share/scoring.stet, src/page.stet, src/shop.stet, src/standings.stet):
- A word scores its length times itself, the first time that it's set on a page, and nothing after that. A line of three words or more whose spaces are all equal earns half as much again, rounded down.
- A page is finished just when it's full or time is called, and its queue is printed. All its type is then back in the case, and no line can be added or printed. A break follows, unless it was the last page or the host has ended the match.
- The host can bring any match to its end, by calling time, printing the queue and ending it in the break.
- The standings list everyone who is seated or has set a line, once each and best first. A printer's total is the points of their own printed lines on all pages, and they're placed above another just when it's higher. The sums and places are proved. Taking them to the screen under the right names, and picking a page's winner and the best line, are only tested.

**Playing a match** (src/press.stet, src/shop_view.stet):
- A request names the page that it's for, and can't take effect on another. That goes for a line, a print, a change of supply, a call of time, a start and the end of the match. That the browser names the page that its user saw is only tested.
- A line is accepted just when its printer has a seat, the page is taking lines, they have room for another waiting line, their share isn't holding them back, the words are listed and can fill the width, the case has the letters, and the points that were sent are right. It then goes to the back of the queue, with those words and points.
- A share holds a printer back just when they've had it, someone seated hasn't had theirs, and the page's latest line is less than five minutes old.
- Only the host can start a page, call time or end the match. They can always call time once a page has started, and in a break they can always start the next or end the match.
- The host, and nobody else, can change a letter's supply in the case. It works just when the page is taking lines and the new supply covers what the waiting lines hold. The case gains or loses the difference, and no other letter, line or page changes.
- Only the oldest waiting line can be printed. The host can always print it, and anyone else who has a seat can once it has waited five minutes. The server offers them the Print button in just those cases.
- Anyone who has a seat can see the shop. They're sent its true stage, page number and case, what's left of their share, and every page's setup and its lines' words, spaces and scores. Whose name is on each line is only tested.
- The check behind the Send button agrees with the server on whether a line of listed words can be set (share/readiness.stet). That the browser gives that check the right values, and works out the right points, is only tested.

**Joining and privacy** (src/access.stet, src/seats.stet, src/privacy.stet, src/main.stet):
- Joining seats only the person who asks, and only in the shop whose present code they gave. That code works until the match is over. Comparing two codes, which is done by their SHA-256 fingerprints, is only tested.
- The host can always replace the code, and nobody else can. That changes nothing else in any shop, and no seat. That the new code differs from the earlier ones rests on its 50 random bits, and isn't proved.
- Someone with no seat in a shop, even an admin, learns nothing of it by asking to see it, for its setup, for their list of shops or whether they may print. They can't even tell that it exists. The proof leaves out who is seated there, how long a reply takes, and the last step of putting the list together.
- A saved shop can be read in only three places: one that refuses anyone who has no seat there, one that gives its id, name and stage to whoever has its code, and the rules below. The index of codes reads it too. Nothing guards the seats in this way, or a copy of a shop that later code might save elsewhere.

**Names** (share/names.stet):
- Whatever was typed, the form of a name that's made for a screen either has only characters that come before Hebrew in Unicode, and is unchanged, or is inside an isolate with no character that could end it early. Each name in a view, a list or an invitation is checked for that on every call. That those characters are the right ones to look for, and that a name inside an isolate keeps its letters, are only tested.

**For every change that the server saves,** even by code that's added later (src/state.stet):
- Only the people in a shop can change it. Apart from joining and leaving, all that a printer can do is add lines in their own name, and print one that has waited five minutes or more.
- A new line is dated by the server's clock as it's accepted.
- Lines are added one at a time, and only while the page is taking them. They're printed one at a time, oldest first.
- A line is never changed, removed or unprinted, and a finished page never changes, unless the host deletes the whole shop. They can't do that from the start of its match until it's over.
- Once a page has started, its share and its setup can't change, apart from the supply, and time that's been called stays called.
- Only the host can change a started page's supply, one letter at a time and only while it's taking lines. That never changes anyone's points.
- The number of pages is fixed once the first has started. From then on, only the host can change the setup for the pages to come, start another page or end the match early, and only in a break. A match that's over stays over.
- A new page starts with no lines. It takes the setup that's saved for it, or else the one that the last page ended with, so a new supply carries on. That a saved setup is what the host typed in this break, and not one left from an earlier break, is only tested.
- If a page is shared out, its share is its lines divided by the number seated as it starts, rounded down and at least 1. Otherwise it has none.
- Nobody gets a line beyond their share while someone seated is short of theirs, unless five minutes have passed since the page's latest line.
- Whoever opens a shop is its only host, and only they can remove someone else. Its seats go when it does.
- Nobody can open a shop while they host 200.
- Nobody gets a seat in a shop that's gone, or whose match is over.

All of this takes on trust Stet's sign-in and its store, which makes one change at a time. It says nothing of a call that panics, or whose save fails. A page that's read back from disk is checked for its letters, words and widths, but not for its scores or the order of its spaces.

### What's checked at each change
- Removing someone changes the shop's code. It can't be proved, since the new code is random.
- Only staff can set someone else's name.

### What's only tested
- Whole matches are played through the server, with drawn moves, pauses, setups and supplies, and compared with a plain model of the rules (src/model.tests). The model doesn't change its setup in a break, which has tests of its own.
- Any three drawn calls at once, and seventeen chosen races sent in each order, have to come out as they would one at a time (src/races.tests). These are samples of the ways that the server's tasks can interleave.
- Play goes on through lost replies, crashes and restarts.
- No other mutation hands out a seat without the code, which the rules can't check since they can't see a call's arguments. No mutation's reply gives a shop away to an outsider.
- Opening, changing, leaving and deleting a shop, and removing someone from it, work when they should. Each refusal has the right wording.
- A word list is read as "The word list" says.
- A shop keeps its latest 100 changes of supply, and each gets its notice. It's proved only that a new change is recorded, and that the browser is sent what's recorded. Notices are counted after drawn absences (src/screens/notifying.tests).
- A shop that was saved before there were matches opens as one unshared page.
- The browser shows the right things, its questions stay up while the shop changes, and it keeps an unsent line or plan. The question about ending the match goes when its break does, the form for a supply when its page stops taking lines, and an unsent line goes with its page. The Send button, its reasons and its points are compared with the server's on drawn lines (src/screens/agreeing.tests).
- A line's words leave just when it's accepted, over drawn delays, losses and reloads (src/screens/sending.tests).
- Unsaved words come back to whoever typed them until they sign out, and to nobody else, over drawn sign-ins on one device (src/screens/keeping.tests). Until then they're on the device unencrypted, where someone who opens the browser's tools could read them.
- No name disturbs the text beside it on any screen, with drawn names (src/screens/naming.tests). Those tests apply Unicode's rules to the text, and don't measure where a browser puts it.
- A printer is told why the word that they type can't be added, on drawn lists (src/screens/typing.tests).
- The example under "Try it" plays as it's written (src/screens/arriving.tests).
