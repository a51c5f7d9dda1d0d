# Notes
README.md says how to play, how a word list is read and what the known limits are.

## Rules that always hold
The type

1. Every letter is in the case or in exactly one waiting line, and only goes back when that line is printed.
2. A line takes all of its letters or none. One that loses a scarce letter to a rival takes none.
3. A supply only changes in the case while its page is taking lines. That changes no other letter, and nobody's points.

The lines

4. An accepted line has only listed words, and fills the width exactly. Its spaces are inside the allowed limits, and differ by one unit at most.
5. A line is accepted only for the points that its printer was shown.
6. No line is accepted before its page starts, or once the page is full or time is called.
7. An accepted line is never changed or taken back.
8. Lines are printed one at a time, oldest first, and count the same whoever prints them. The host may print one at once. Anyone else in the shop may from five minutes after it was accepted, by the server's clock, which runs on while the server is down.
9. On a page that's shared out, nobody gets a line beyond their share while someone seated is short of theirs, until five minutes after the page's latest line by the server's clock. Everyone seated has the same share, even a latecomer or a host who doesn't play. All of a printer's lines on the page count toward it, even if they leave and come back.

The match

10. A page's share and setup, apart from its supply, can't change once it has started. Nor can the number of pages, once the first has.
11. No request that was meant for one page takes effect on another.
12. A finished page never changes, and a printer's total is always the sum of their printed lines on all pages.
13. A host can always bring a page to its end, and the match too. All the type is then back in the case, and the lines and scores are final.

The people

14. Only the people in a shop can see it or its code, or set lines there, and only in their own name. That goes for the site's admins too.
15. Only the host can change the setup or a supply, start a page, call time, end the match, replace the code, remove someone else or delete the shop.
16. Once a code is replaced, it seats nobody.

The word list

17. Punctuation in place of a space, or beside one, never changes the list or gets it refused. There are two exceptions. An apostrophe with a letter directly on each side belongs to its word. And the limit of 30,000 bytes counts the whole text as it was entered.
18. No word is dropped or cut short without the host being told.

The screen

19. The words that a printer sent leave their line as soon as the screen shows it accepted, even after a reload or a lost reply, and never because it was refused or lost. Any that were picked since stay, even the same ones. If a send got no answer, the same words set from the printer's other tab or device count as its acceptance.
20. Unsaved words come back to whoever typed them, and to nobody else. A plan stays on the device until it's saved or canceled, and a line stays in its tab until that's closed or a new page starts. Pressing "Sign out" erases both, in every tab. If a sign-in ends in any other way, they wait for that person's next one.
21. No name of a person or a shop changes the order or the direction of anything outside it, so points and counts read the same whatever anyone is called.

## Other rules
Planning a shop

- The form starts with 3 pages, shared out.
- A word list has up to 1,000 words. Capitals are lowered and repeats are dropped.
- The American and the British keyboard both count, so £, €, ¬ and ¦ are punctuation too. ‘ between two letters is an apostrophe, so don‘t is refused.
- A refusal names the first word that can't be set, without the punctuation around it, and shows up to 40 bytes of it.
- The form's count of words, its trial line and "Suit the supply to the words" go by the list that the shop would get.
- A ready-made list replaces the words, and the supply too if the form has a valid line width. If either is the host's own, they're asked first.
- A host is warned if some words or every line seem impossible to set, but may go ahead.
- Finished shops count toward the 200 that someone may host. They can join any number.

Seats and names

- Any printer may pass on the code or leave. The host can't leave.
- Someone who leaves or is removed keeps their lines and their points, but once the match is over they can't come back to see them.
- The host is asked before someone is removed. If that person leaves meanwhile, agreeing still changes the code.
- Wherever the code is shown, the host has a "New code" button, which asks first. Everyone seated sees the new one without a reload.
- Two printers may have the same name.
- A name is saved as it was typed, and reads in its own direction. If it has a character that might run right to left, it's shown without any of U+2066 to U+2069, and with a space for any end of a paragraph.

Setting and printing lines

- Each page numbers its lines from 1.
- While a printer's line lacks a letter, no word is marked as finishing it. They're told what it lacks, and how far it is from fitting.
- A printer is only told that their line has no room left when no word on the list fits. Otherwise, if every word that begins with what they've typed is too wide, they're told so, and that there's room for others. If there's just one, it's named.
- A printer sees how much of their share is left. If it holds them back and they also have too many lines waiting, they're told of the share first.
- A printer who has five minutes to wait, to send or to print, is shown when those end. The button then comes on without a reload, up to two seconds late if their device's clock is wrong.
- A printer who tries to print too early is told of the five minutes. If the line isn't next, they're told that instead.
- A letter is running short when a third or less of its supply is left in the case.
- In a window under 960 pixels wide, the short letters and the Print button are just under the line, and not with the case and the queue.

Changing a supply, and notices

- A supply can be up to 99. If it's less than the waiting lines hold, the host is told how many those are. Giving a letter the supply that it has changes nothing, and isn't an error while the page is taking lines.
- A new supply carries on to "Open a shop like this", unless that form brings back an unsaved plan.
- Everyone who has the shop open gets a notice of each change in the case, even one that's undone at once, and of each of their own lines as it's printed. Opening or reloading a shop shows none, and nor does a change in the setup form.
- A tab that was hidden or offline, or whose sign-in had ended, gets its notices when it's back, once each. Those of each kind come in order and two seconds apart. It gets the latest 100 changes of supply and no more, and each that's from an earlier page says so. A printed line's notice only waits until the next page starts.

Breaks and results

- Starting the latest page again, or calling time on it again or once it's finished, changes nothing and isn't an error.
- A break names the winner of the page, by its points alone. It lasts until the host goes on, and they're asked before they end the match.
- The host may rename the shop in a break, so each page of a longer match is headed by its number, and not by the name.
- Finished pages are shown under the one in play, and in order during a break and in the results.
- The results name the line with the most points on any page as the best. If several tie, it's the earliest.
