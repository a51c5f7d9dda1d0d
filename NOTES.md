# Notes

## Open questions
- Should a tab that misses more than 100 changes of supply get them all? The ticket gives it each notice, however long it was away. But shops are kept in memory, so each keeps only its latest 100 changes, and the tab gets those.

## Rules that always hold
The type
1. Every letter is in the case or in exactly one waiting line.
2. A line takes all of its letters or none. One that loses a scarce letter to a rival takes none.
3. Letters only go back to the case when their line is printed.

The lines

4. An accepted line fills the width exactly, and every space is inside the allowed limits.
5. The spaces in a line differ by one unit at most.
6. A line has only words from the host's list.
7. Lines are printed one at a time and oldest first, and once accepted, a line is never changed or taken back.
8. A line is accepted only for the points that its printer was shown.
9. A page's setup and share can't change once it has started, apart from its supply (rules 21 and 22). Nor can the number of pages, once the first has.

The people

10. Only the people in a shop can see it, or its invitation code. That goes for the site's admins too.
11. Only the people in a shop can set lines there, and only in their own name.
12. Only the host can change the setup or a supply, start a page, call time, end the match, replace the code, remove someone else or delete the shop. Nobody but the host prints a line that has waited less than five minutes. From then on, anyone in the shop may print it in its turn.

The word list

13. Punctuation in place of a space, or beside one, never changes the list or gets it refused. There are two exceptions. An apostrophe with a letter directly on each side belongs to its word. And the limit of 30,000 bytes counts the whole text as it was entered, punctuation and all.
14. No word is dropped or cut short without the host being told.

The end

15. No line is accepted before its page starts, or once the page is full or time is called.
16. A host can always bring a page to its end, and the match too. All the type is then back in the case, and the lines and scores are final.

The code

17. Once a code is replaced, it seats nobody.

The match

18. A finished page never changes, and a printer's total is always the sum of their printed lines on all pages.
19. No line, print, start or call of time that was meant for one page takes effect on another.
20. On a page that's shared out, nobody gets a line beyond their share while someone seated is short of theirs, unless the page has gone five minutes without a new line.

The supply

21. A change in the case takes effect only on the page that it was meant for, while that page is taking lines.
22. Changing one letter's supply changes no other letter, and nobody's points.

The screen

23. A printer's words leave their line when it's accepted, and never because it was refused or lost.
24. Unsaved words come back to whoever typed them, and to nobody else.
25. Points and counts read the same, whatever anyone is called. No name of a person or a shop changes the order or the direction of anything outside it.

## Who may do what
| Who | May |
|-|-|
| A visitor | Create an account, and sign in |
| Anyone who is signed in | Open a shop, and join one with its code |
| A printer in a shop | See all of it, pass on its code, set lines, print the oldest once it has waited five minutes, and leave |
| A shop's host | Do all that but leave, and run the match (rule 12) |
| Staff and admins | Manage accounts, as README.md says |

## Other rules
- Whoever opens a shop, which is one match of 1 to 9 pages, hosts it and may play in it too.
- The letters are the 26 from a to z.
- Two printers may have the same name.
- A name is saved as it was typed, and reads in its own direction. If it has a character that might run right to left, it's shown without any of U+2066 to U+2069, and with a space for any end of a paragraph.
- A match is being prepared until the host starts its first page. A page takes lines until it's full or the host calls time, and it's finished when the last of them is printed. After the last page the match is over, and after any other there's a break.
- Each page begins with a full case and no used words, and numbers its lines from 1.
- While a page is taking lines, the host may pick a letter in the case and give it a new supply, from what the waiting lines hold of it up to 99. A lower one is refused, and they're told how many are held. The case gains or loses the difference at once. The new supply carries on to the pages to come, and to "Open a shop like this".
- Giving a letter the supply that it has changes nothing, and isn't an error while the page is taking lines. The form for a supply goes when the page stops taking them.
- Everyone who has the shop open gets a notice of each change in the case, even one that's undone at once. A tab that was hidden or offline, or whose sign-in had ended, gets each once when it's back, however long that takes. They come in order, two seconds apart and up to the latest 100, and each that's from an earlier page says so. Opening or reloading a shop shows none, and nor does a change in the setup form.
- A printer is told as each of their lines is printed. Those notices wait for a tab in the same way, until the next page starts.
- In a break, the host may change the setup for the pages to come, start the next page, or end the match after being asked. That question goes if the break ends meanwhile. They may rename the shop then too, so each page of a longer match is headed by its number, and not by the name.
- Starting the latest page again, or calling time on it again or once it's finished, changes nothing and isn't an error. A request for any other page is refused, and so is one to end the match in an earlier break.
- If the lines are shared out, a page's share is its lines divided by the number seated as it starts, rounded down, and at least 1. The host counts, whether or not they play. A latecomer gets the same share.
- A printer's waiting and printed lines on the page count toward their share, even if they leave and come back.
- The five minutes that lift a share run from the page's latest line, whoever set it, by the server's clock. So each new line begins them again.
- A printer sees how much of their share is left, and while it holds them back, when they can next send. Send then comes on without a reload, up to two seconds late if their device's clock is wrong. If they also have too many lines waiting, they're told of the share first.
- The form starts with 3 pages, shared out. A shop that was saved before there were matches has one page, which isn't shared out.
- Each line's five minutes run from its own acceptance, by the server's clock, and go on while the server is down. A line that a printer prints counts just as if the host had printed it.
- Until a printer may print the oldest line, the queue gives the time when they can. The Print button then appears without a reload, up to two seconds late if their device's clock is wrong.
- A printer who tries too early is told of the five minutes. If the line isn't next, they're told that instead.
- Without its host, nobody can start a page, call time, end the match or delete the shop. So a page in play finishes when it's full and printed, and a break lasts until the host is back.
- A word scores its length times itself, but only the first time that anyone sets it on that page. After that it can still fill a line.
- A line of three words or more whose spaces are all equal earns half as much again, rounded down.
- When the spaces can't be equal, the wider ones come first. A line of one word has to fill the width by itself.
- Points count in the standings once their line is printed. Printers are placed by their totals, and equal totals share a place. A break also names the winner of the page, by its points alone.
- The results name the line with the most points on any page as the best. If several tie, it's the earliest.
- A line that hasn't been sent stays in its tab, through a reload too, until the tab is closed, the printer signs out or a new page starts.
- The words that were sent leave as soon as the screen shows their line, even after a reload or a lost reply. Any that were picked since stay, even the same ones. If a send got no answer, the same words set from the printer's other tab or device count as its acceptance.
- While a printer's line lacks a letter, no word is marked as finishing it. They're told what it lacks, and how far it is from fitting.
- A printer is only told that their line has no room left when no word on the list fits. Otherwise, if every word that begins with what they've typed is too wide, they're told so, and that there's room for others. If there's just one, it's named.
- On a narrow screen, the letters that are running short and the Print button are just under the line, and not with the case and the queue.
- The host limits how many lines each printer may have waiting.
- A word list has up to 1,000 words of up to 20 letters. Capitals are lowered and repeats are dropped. README.md says what counts as a space, and which unseen characters are dropped.
- ‘ between two letters is an apostrophe, so don‘t is refused, and doesn't become "don" and "t".
- The American and the British keyboard both count, so £, €, ¬ and ¦ are punctuation too.
- A refusal names the first word that can't be set, without the punctuation around it, and shows up to 40 bytes of it.
- The form's count of words, its trial line and "Suit the supply to the words" go by the list that the shop would get.
- A ready-made list replaces the words and the supply. If either is the host's own, they're asked first.
- A plan that hasn't been saved stays on the host's device until they save it, cancel or sign out.
- Signing out means pressing "Sign out", which erases that person's plans and lines in every tab. If a sign-in runs out, or is ended by a new password or by "Sign in with it" after a mailed link, they wait for the next one, whoever uses the device meanwhile.
- A host is warned if some words or every line seem impossible to set, but may start anyway.
- A letter is running short when a third or less of its supply is left in the case.
- People can join until the match is over. Someone who leaves or is removed keeps their lines and their points, but once it's over they can't come back to see them.
- Removing someone changes the shop's code, so that they can't come straight back. If they leave while the host is being asked, the question stays up, and agreeing still changes it.
- Wherever the code is shown, the host has a "New code" button, which asks first. It changes nothing but the code, and everyone seated sees the new one without a reload.
- Finished pages are shown under the one in play, and in order during a break and in the results.
- A shop can be deleted before its first page starts, and then not until the match is over.
- Someone who hosts 200 shops, counting finished ones, has to delete one before they open another. They can join any number.
