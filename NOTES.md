# Notes

## Open questions
None.

## Rules that always hold
The type
1. Every letter is in the case or in exactly one waiting line.
2. A line takes all of its letters or none. One that loses a scarce letter to a rival takes none.
3. Letters only go back to the case when their line is printed.

The lines

4. An accepted line fills the width exactly, and every space is inside the allowed limits.
5. The spaces in a line differ by one unit at most.
6. A line has only words from the host's list.
7. Lines are printed one at a time and oldest first, and once accepted, a line is never changed or taken back.
8. A line is accepted only for the points that its printer was shown.
9. The words, the widths and the supply can't change once the game has started.

The people

10. Only the people in a shop can see it, or its invitation code. That goes for the site's admins too.
11. Only the people in a shop can set lines there, and only in their own name.
12. Only the host can change the setup, start the game, call time, replace the code, remove someone else or delete the shop. Nobody but the host prints a line that has waited less than five minutes. From then on, anyone in the shop may print it in its turn.

The word list

13. Punctuation in place of a space, or beside one, never changes the list or gets it refused. There are two exceptions. An apostrophe with a letter directly on each side belongs to its word. And the limit of 30,000 bytes counts the whole text as it was entered, punctuation and all.
14. No word is dropped or cut short without the host being told.

The end

15. No line is accepted before the start, or once the page is full or time is called.
16. A host can always bring a game to its end. All its type is then back in the case, and its lines and scores are final.

The code

17. Once a code is replaced, it seats nobody.

## Who may do what
| Who | May |
|-|-|
| A visitor | Create an account, and sign in |
| Anyone who is signed in | Open a shop, and join one with its code |
| A printer in a shop | See all of it, pass on its code, set lines, print the oldest once it has waited five minutes, and leave |
| A shop's host | Do all that but leave, and run the game (rule 12) |
| Staff and admins | Manage accounts, as README.md says |

## Other rules
- Whoever opens a shop, which is one game, hosts it and may play in it too.
- The letters are the 26 from a to z.
- Two printers may have the same name.
- A game is being prepared until the host starts it. It takes lines until the page is full or the host calls time, and it's over when the last of them is printed.
- Each line's five minutes run from its own acceptance, by the server's clock, and go on while the server is down. A line that a printer prints counts just as if the host had printed it.
- Until a printer may print the oldest line, the queue gives the time when they can. The Print button then appears without a reload, up to two seconds late if their device's clock is wrong.
- A printer who tries too early is told of the five minutes. If the line isn't next, they're told that instead.
- Without its host, nobody can start a game, call time or delete the shop, so a game in play ends when its page is full and printed.
- A word scores its length times itself, but only the first time that anyone in the shop sets it. After that it can still fill a line.
- A line of three words or more whose spaces are all equal earns half as much again, rounded down.
- When the spaces can't be equal, the wider ones come first. A line of one word has to fill the width by itself.
- Points count in the standings once their line is printed. Printers with equal points share a place.
- The results name the line with the most points as the best. If several tie, it's the earliest.
- A line that hasn't been sent stays in its tab, through a reload too, until the tab is closed or the printer signs out.
- The host limits how many lines each printer may have waiting.
- A word list has up to 1,000 words of up to 20 letters. Capitals are lowered and repeats are dropped. README.md says what counts as a space, and which unseen characters are dropped.
- ‘ between two letters is an apostrophe, so don‘t is refused, and doesn't become "don" and "t".
- The American and the British keyboard both count, so £, €, ¬ and ¦ are punctuation too.
- A refusal names the first word that can't be set, without the punctuation around it, and shows up to 40 bytes of it.
- The form's count of words, its trial line and "Suit the supply to the words" go by the list that the shop would get.
- A ready-made list replaces the words and the supply. If either is the host's own, they're asked first.
- A plan that hasn't been saved stays on the host's device until they save it, cancel or sign out.
- A host is warned if some words or every line seem impossible to set, but may start anyway.
- A letter is running short when a third or less of its supply is left in the case.
- People can join until the game is over. Someone who leaves or is removed keeps their lines and their points, but once it's over they can't come back to see them.
- Removing someone changes the shop's code, so that they can't come straight back. If they leave while the host is being asked, the question stays up, and agreeing still changes it.
- Wherever the code is shown, the host has a "New code" button, which asks first. It changes nothing but the code, and everyone seated sees the new one without a reload.
- A shop can't be deleted while its game is under way.
- Someone who hosts 200 shops, counting finished ones, has to delete one before they open another. They can join any number.
