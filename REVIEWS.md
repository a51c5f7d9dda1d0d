# Reviews
Still open are the first review's bugs 2 and 3, and the second's bugs 4 and 5. The rest are fixed, as is the accepted line that stayed on screen. The owner has let the other points stand as built.

## 2027-01-09, of 4dced2c
Three bugs, all in the browser. None was found in the server's rules, scores, privacy or saved data.

Tried, and found right:
- On the built server: calls by a visitor, a stranger, an admin and a printer; extreme pages, letters and supplies; a call repeated across a restart; and 40 races between a cut in supply and two lines that want the last q.
- In test tabs: late, lost and offline changes of supply, odd numbers and word lists, double clicks, Back and Forward, signing out, being removed, and notices after a restart.
- In Chromium: phone and desktop widths, the paper copy, and the largest match, which loads in 4 s and shows a notice in 0.3 s.

### Bugs
Each was seen in a test tab. The first two use the setup of TICKET.md's cases, where ann hosts, bo has joined, and the supply of q is 1.

**1. A tab that was hidden can lose its notice of a change of supply.**
- Input: bo's "ink mat" is waiting. He hides his tab, and 20 seconds later ann makes the supply of q 3. He comes back after 6 minutes, or after 20.
- Right: he sees "The supply of q went from 1 to 3". The ticket gives a notice to everyone who has the shop open, since the host may be playing too. NOTES.md says "A tab that was hidden or offline gets them when it's back".
- Seen: the case shows 3 of 3, and he's never shown the notice. He is if he's back after 4 minutes, or if no line is waiting.

**2. An unsaved setup brings back a supply that the host has since changed in the case.**
- Input: before page 1, ann presses "Change the setup", types 12 for the supply of e, and leaves by the browser's Back. She starts page 1, makes the supply of q 3 in the case, calls time, and presses "Change the setup" in the break.
- Right: the form shows 3 for q, as in the ticket's case 6, beside her 12 for e. She never changed q in the form, and the new supply carries on unless she does.
- Seen: it shows 1 for q. Save stops with "Sorts: This changed while you were editing", which doesn't name q, and either answer loses one of her changes. After "Keep mine", page 2 has 1 q and 12 e. After "Use theirs", it has 3 q and 9 e.

**3. A ready-made list doesn't replace the supply while the line width is blank.**
- Input: in the form for a new shop, type the words "ink mat pen", and press "Suit the supply to the words". Clear "Line width", press "Harbor" and then "Replace", and type a width of 120.
- Right: the supply suits Harbor's words, with 9 of s. NOTES.md says "A ready-made list replaces the words and the supply", and the host has just agreed to both.
- Seen: the words are Harbor's, but the supply is still the one for "ink mat pen", with 0 of s. Pressing "Suit the supply to the words" again mends it.

### For the owner to decide
These look deliberate, or README.md or NOTES.md names them, but each could hurt a user.
- **A host who doesn't play slows a shared page.** With 6 lines, an idle host and one printer, the printer had to wait five minutes before each of lines 4, 5 and 6.
- **A match can't go on without its host.** In a break, a printer's requests to start the next page, end the match or delete the shop are all refused. No admin can delete the shop either, so abandoned ones stay in memory.
- **A supply can't be cut below what the waiting lines hold,** though the ticket allows any from 0 to 99. This is the open question in NOTES.md.
- **A letter that's cut to 0 isn't listed as running short.** Its words can't be set, yet the screen says "No letter is running short."
- **An accepted line can stay on screen as if unsent,** now worth 0 points, after a reload during a slow send or a reply that's lost for over 30 seconds.
- **A word list is refused for ‛ (U+201B), § or ±,** which a pasted text may have. The refusal does name the character.

## 2027-01-09, second review, of befc70d
Five more bugs, all in the browser, of which only the first loses anyone's work. Again none was found in the server's rules, scores, privacy or saved data.

The three bugs above are still open, and the second and third are now confirmed in Chromium. The first is wider than it says: the notice is also lost with no line waiting, if bo's share is holding him back while his tab is hidden. That was seen in a test tab, on a shared page of 2 lines, with his "ink mat" already printed.

Tried, and found right:
- Saved data: shops at each stage, saved by builds of 9b97060, 5ef3c7f and 277b6da and opened by this one; eight kills in the middle of play; and a data file cut to about half, which the server refuses to start on.
- On the built server: 150 printers who send two lines each at once on a shared page, a host with 200 shops, and staff who try to invite over, delete or disable other accounts.
- In Chromium: typing words as a phone's keyboard sends them, moving a word during a send, jumps in the history between two shops, eight tabs of one shop, reloads on a slow connection and on plain http, a form with 1,000 words, a paper copy in dark mode and one of three sheets, and 450 random steps.
- In test tabs: a removal while offline, and a rematch form whose shop changes or is deleted.

Backups weren't tried, since `stet deploy docker` needs a tool that wasn't installed.

### Bugs
**1. An unsaved plan is erased, with no warning, when a sign-in runs out.**
- Input: ann signed in 29 days and 20 hours ago. She presses "Open a shop", types her own word list, and closes the tab. Twelve hours later she opens the site, is asked to sign in, does so, and presses "Open a shop".
- Right: her words are there, as they are if she's back after an hour. NOTES.md says "A plan that hasn't been saved stays on the host's device until they save it, cancel or sign out", and she did none of those.
- Seen, in a test tab: the form has the ready-made words, and nothing says that hers have gone. Every sign-in ends after 30 days, however much it's used. In Chromium the plan was erased in the same way when she changed her password from another device. An unsent line goes too, if its tab is reloaded before its printer signs in again.

**2. A printer who types a word that's too wide is told that their line is full, when it isn't.**
- Input: start a shop with the form as it comes. In "Type a word", type "apprentice ampersand broadside ".
- Right: they're told that "broadside" doesn't fit. There's still room for 96 of the 102 words, and 7 of them would finish the line.
- Seen, in Chromium: "There's no room left in your line. Take a word out to try another." The same screen says "34 units short" and "Only finishers (7)".

**3. A name that runs right to left garbles the text beside it, and can make a score read wrongly.**
- Input: a host named שרה has a shop of 8 printers. One of them is named "cy" with U+202E in front, and wins with a line worth 25.
- Right: everyone reads "8 printers", and 25 points, whatever anyone is called.
- Seen, in Chromium: the shop's card reads, from the left, "Hosted by 8 ·", her name, and then "printers". The queue has "Line 2, by 52 rof ,yc", and the results have "stniop 52 htiw now yc". The standings are right.

**4. With a larger font, a narrow window has neither the short letters nor the queue near the line.**
- Input: set the browser's font size to 20, and play the ready-made shop in a window of 1,100 by 700.
- Right: NOTES.md says "On a narrow screen, the letters that are running short and the Print button are just under the line". They are in a window that's 900 wide.
- Seen, in Chromium: the screen has one column, with nothing under the line but the words. The short letters are 1,300 pixels down, and the queue, which has the Print button, is 1,400.

**5. On a phone, "How to play" opens at its end.**
- Input: during a page, press "How to play" on a screen of 390 by 664.
- Right: it opens at its heading and step 1.
- Seen, in Chromium: it's scrolled to the bottom, and begins partway through step 3.

### For the owner to decide
- **In a dark high-contrast theme, printed lines are all but invisible,** since they stay near black on a black page. The marks for words that finish a line go too.
- **A name can pass for a label.** A printer named "ann (host)" is listed as if they were the host, and the lines of one named "you" read "by you" in everyone's queue.
- **"Leave this shop?" doesn't change if the match ends while it's up.** It still speaks of coming back with the code, and a printer who agrees can't get back to the results.
- **A disabled account keeps its seat, and counts toward the share,** until the host removes it. With 4 lines, and the only other printer disabled, the host's share of the next page was 2.
- **The paper copy has no winner or standings,** though it does have the site's header and "Sign out".
