# Reviews

## 2027-01-09, of 4dced2c
Three bugs, all in the browser. None was found in the server's rules, scores, privacy or saved data.

Tried, and found right:
- On the built server: calls by a visitor, a stranger, an admin and a printer; extreme pages, letters and supplies; a call repeated across a restart; and 40 races between a cut in supply and two lines that want the last q.
- In test tabs: late, lost and offline changes of supply, odd numbers and word lists, double clicks, Back and Forward, signing out, being removed, and notices after a restart.
- In Chromium: phone and desktop widths, the paper copy, and the largest match, which loads in 4 s and shows a notice in 0.3 s.

### Bugs
Each was seen in a test tab. The first two use the setup of TICKET.md's cases, where ann hosts, bo has joined, and the supply of q is 1.

**1. A tab that was hidden can lose its notice of a change of supply.**
- Input: bo's "ink mat" is waiting. He hides his tab, and 20 seconds later ann makes the supply of q 3. He comes back after 6 minutes, or after 20.
- Right: he sees "The supply of q went from 1 to 3". The ticket gives a notice to everyone who has the shop open, since the host may be playing too. NOTES.md says "A tab that was hidden or offline gets them when it's back".
- Seen: the case shows 3 of 3, and he's never shown the notice. He is if he's back after 4 minutes, or if no line is waiting.

**2. An unsaved setup brings back a supply that the host has since changed in the case.**
- Input: before page 1, ann presses "Change the setup", types 12 for the supply of e, and leaves by the browser's Back. She starts page 1, makes the supply of q 3 in the case, calls time, and presses "Change the setup" in the break.
- Right: the form shows 3 for q, as in the ticket's case 6, beside her 12 for e. She never changed q in the form, and the new supply carries on unless she does.
- Seen: it shows 1 for q. Save stops with "Sorts: This changed while you were editing", which doesn't name q, and either answer loses one of her changes. After "Keep mine", page 2 has 1 q and 12 e. After "Use theirs", it has 3 q and 9 e.

**3. A ready-made list doesn't replace the supply while the line width is blank.**
- Input: in the form for a new shop, type the words "ink mat pen", and press "Suit the supply to the words". Clear "Line width", press "Harbor" and then "Replace", and type a width of 120.
- Right: the supply suits Harbor's words, with 9 of s. NOTES.md says "A ready-made list replaces the words and the supply", and the host has just agreed to both.
- Seen: the words are Harbor's, but the supply is still the one for "ink mat pen", with 0 of s. Pressing "Suit the supply to the words" again mends it.

### For the owner to decide
These look deliberate, or README.md or NOTES.md names them, but each could hurt a user.
- **A host who doesn't play slows a shared page.** With 6 lines, an idle host and one printer, the printer had to wait five minutes before each of lines 4, 5 and 6.
- **A match can't go on without its host.** In a break, a printer's requests to start the next page, end the match or delete the shop are all refused. No admin can delete the shop either, so abandoned ones stay in memory.
- **A supply can't be cut below what the waiting lines hold,** though the ticket allows any from 0 to 99. This is the open question in NOTES.md.
- **A letter that's cut to 0 isn't listed as running short.** Its words can't be set, yet the screen says "No letter is running short."
- **An accepted line can stay on screen as if unsent,** now worth 0 points, after a reload during a slow send or a reply that's lost for over 30 seconds.
- **A word list is refused for ‛ (U+201B), § or ±,** which a pasted text may have. The refusal does name the character.
