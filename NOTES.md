# Notes

## Open questions
The brief is silent on these, so each is a decision that the owner may want to change.
- **Who hosts?** Whoever opens a shop, which is one game, hosts it, and may play in it too. The site's admins only look after accounts.
- **What if the host walks away?** Only the host prints, so the queue waits until they're back.
- **Can a line be taken back?** No. The brief says that letters stay locked up until they're printed.
- **Which letters?** The 26 from a to z, with no capitals, accents or punctuation.

## Rules that always hold
The type
1. Every letter is in the case or in exactly one waiting line.
2. A line takes all of its letters or none. One that loses a scarce letter to a rival takes none.
3. Letters only go back to the case when their line is printed.

The lines

4. An accepted line fills the width exactly, and every space is inside the allowed limits.
5. The spaces in a line differ by one unit at most.
6. A line has only words from the host's list.
7. Lines are printed oldest first, and once accepted, a line is never changed or taken back.
8. A line is accepted only for the points that its printer was shown.
9. The words, the widths and the supply can't change once the game has started.

The people

10. Only the people in a shop can see it, or its invitation code. That goes for the site's admins too.
11. Only the people in a shop can set lines there, and only in their own name.
12. Only the host can change the setup, start the game, print, call time, remove someone else or delete the shop.

## Who may do what
| Who | May |
|-|-|
| A visitor | Create an account, and sign in |
| Anyone who is signed in | Open a shop, and join one with its code |
| A printer in a shop | See all of it, pass on its code, set lines and leave |
| A shop's host | Do all that but leave, and run the game (rule 12) |
| Staff and admins | Manage accounts, as README.md says |

## Other rules
- A game is being prepared until the host starts it. It takes lines until the page is full or the host calls time, and it's over when the last of them is printed.
- A word scores its length times itself, but only the first time that anyone in the shop sets it. After that it can still fill a line.
- A line of three words or more whose spaces are all equal earns half as much again, rounded down.
- When the spaces can't be equal, the wider ones come first. A line of one word has to fill the width by itself.
- Points count in the standings once their line is printed. Printers with equal points share a place.
- The host limits how many lines each printer may have waiting.
- A word list has up to 1,000 words of up to 20 letters. Capitals are lowered, repeats are dropped, and punctuation between words is ignored.
- A host is warned if some words or every line seem impossible to set, but may start anyway.
- A letter is running short when a third or less of its supply is left in the case.
- People can join until the game is over. Someone who leaves or is removed keeps their lines and their points.
- Removing someone changes the shop's code, so that they can't come straight back.
- A shop can't be deleted while its game is under way.
