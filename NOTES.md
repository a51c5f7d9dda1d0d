# Notes

## Open questions
The brief and the tickets don't settle these, so each is a decision that the owner may want to change.
- **Who hosts?** Whoever opens a shop, which is one game, hosts it, and may play in it too. The site's admins only look after accounts.
- **What if the host walks away?** Only the host prints, so the queue waits until they're back. If they never are, or their account is disabled, nobody can finish the game or delete the shop.
- **Can a host shut out someone who has left?** No. They're off the list of printers, so they can't be removed, and their code still works. The host can only remove them once they're back. A button for a new code would close that.
- **Can a line be taken back?** No. The brief says that letters stay locked up until they're printed.
- **Which letters?** The 26 from a to z, with no capitals, accents or punctuation.
- **Is ‘ an apostrophe?** Between two letters it is, so don‘t is refused, and doesn't become "don" and "t".
- **Which English keyboard?** Both the American and the British, so £, €, ¬ and ¦ count as spaces too.
- **Are thin spaces, soft hyphens and „ punctuation?** No, so a paste that has one is refused. For those that can't be seen, the word that's named looks as if nothing is wrong with it.
- **Must names differ?** No. Two printers can have the same name, and the standings don't tell them apart.
- **Does punctuation count toward the size of a paste?** Yes. A word list's text is at most 30,000 bytes, so marks that take it past that get it refused, in spite of rule 13.
- **How many shops may one person host?** 200 at a time, so that one account can't fill the server. Someone with many accounts still could, and no admin can delete their shops.

## Rules that always hold
The type
1. Every letter is in the case or in exactly one waiting line.
2. A line takes all of its letters or none. One that loses a scarce letter to a rival takes none.
3. Letters only go back to the case when their line is printed.

The lines

4. An accepted line fills the width exactly, and every space is inside the allowed limits.
5. The spaces in a line differ by one unit at most.
6. A line has only words from the host's list.
7. Lines are printed one at a time and oldest first, and once accepted, a line is never changed or taken back.
8. A line is accepted only for the points that its printer was shown.
9. The words, the widths and the supply can't change once the game has started.

The people

10. Only the people in a shop can see it, or its invitation code. That goes for the site's admins too.
11. Only the people in a shop can set lines there, and only in their own name.
12. Only the host can change the setup, start the game, print, call time, remove someone else or delete the shop.

The word list

13. Punctuation in place of a space, or beside one, never changes the list or gets it refused. The exception is an apostrophe with a letter directly on each side, which belongs to its word.
14. No word is dropped or cut short without the host being told.

The end

15. No line is accepted before the start, or once the page is full or time is called.
16. A host can always bring a game to its end. All its type is then back in the case, and its lines and scores are final.

## Who may do what
| Who | May |
|-|-|
| A visitor | Create an account, and sign in |
| Anyone who is signed in | Open a shop, and join one with its code |
| A printer in a shop | See all of it, pass on its code, set lines and leave |
| A shop's host | Do all that but leave, and run the game (rule 12) |
| Staff and admins | Manage accounts, as README.md says |

## Other rules
- A game is being prepared until the host starts it. It takes lines until the page is full or the host calls time, and it's over when the last of them is printed.
- A word scores its length times itself, but only the first time that anyone in the shop sets it. After that it can still fill a line.
- A line of three words or more whose spaces are all equal earns half as much again, rounded down.
- When the spaces can't be equal, the wider ones come first. A line of one word has to fill the width by itself.
- Points count in the standings once their line is printed. Printers with equal points share a place.
- The results name the line with the most points as the best. If several tie, it's the earliest.
- A line that hasn't been sent stays in its tab, through a reload too, until the tab is closed or the printer signs out.
- The host limits how many lines each printer may have waiting.
- A word list has up to 1,000 words of up to 20 letters. Capitals are lowered and repeats are dropped. README.md says what counts as punctuation.
- A refusal names the first word that can't be set, without the punctuation around it, and shows up to 40 bytes of it.
- The form's count of words, its trial line and "Suit the supply to the words" go by the list that the shop would get.
- A ready-made list replaces the words and the supply. If either is the host's own, they're asked first.
- A plan that hasn't been saved stays on the host's device until they save it, cancel or sign out.
- A host is warned if some words or every line seem impossible to set, but may start anyway.
- A letter is running short when a third or less of its supply is left in the case.
- People can join until the game is over. Someone who leaves or is removed keeps their lines and their points, but once it's over they can't come back to see them.
- Removing someone changes the shop's code, so that they can't come straight back.
- A shop can't be deleted while its game is under way.
- Someone who hosts 200 shops, counting finished ones, has to delete one before they open another. They can join any number.
