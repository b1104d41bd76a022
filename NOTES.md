# Notes

## Open questions
None.

## Rules that must always hold
1. The lines that my display has confirmed join up, with no word missing or repeated. If it lacks a line between two of them, their numbers show it, and rule 2 applies.
2. If I ask for a line that isn't there, I'm told so. A gap never feels like the end of a paragraph, and no line feels like a gap.
3. A contraction is never split between two lines.
4. The line that I'm reading is never discarded to make room for another.
5. When I come back, even on a display of another width, I'm at the same word.
6. My display is never sent more lines than it has room for, or a line that's wider than it is.
7. Nobody else can move my place, and nor can a display that I've put down.
8. Nothing that another reader is sent depends on what I read, or where I am in it.
9. If I'm told that my place is saved, it's kept until I move again, whatever fails.
10. While the server runs, a full disk never sends me back to an older place.
11. The displays that I've put down can't keep another reader out.
12. No character that can be seen in print is left out of my lines.
13. A search never passes over a match, and finds the same words on any display.
14. `BACK` returns me to the very cell that I jumped from, even on another display.
15. A jump never leaves me in silence, or moves me to a line that my display hasn't confirmed.
16. Once my display has settled, if it has four slots or more, going back one step doesn't make me wait for my line.
17. Keeping the return line never changes where a move or a jump takes me.
18. With the sample table, I can always feel whether a line ends inside a word.
19. On two or three slots, having jumped never costs me a line ahead or behind.
20. A running server answers my `HELLO` and my `OPEN`, and any goodbye gives the true reason.

## Other rules
- A paragraph is indented by two cells. A word is split only if it's too long for a line of its own, counting the indent if it begins a paragraph, and then its line ends with dot 5. That goes for numbers and addresses too, and the next line repeats no indicator.
- An indicator stays on the same line as its sign.
- A character that the table lacks is shown as the `unknown` sign, and is never left out.
- A word is translated as if its soft hyphens (U+00AD) weren't there, unless it has nothing else.
- For contractions and capitals, punctuation ends a word, as in "1st-rate", but an apostrophe between two letters doesn't. For lines and places, only white space does.
- A word that's all capitals, with no digit, gets the capital indicator twice. In any other, a contraction isn't used where it would hide a capital.
- A word with a digit in it isn't contracted, and a letter after a digit gets the letter indicator. Letters that follow a digit with only full stops or commas between are written just as if they came straight after it.
- Letters that would be read as another word's contraction are spelled out, with the letter indicator if that isn't enough. So a sign that the table gives to two whole words is used for neither.
- Of two rows that are as long, the earlier one is used.
- The balance follows the reader's last 16 moves in that book, on any display. A paragraph `SKIP` counts as a `READ` would, and other jumps don't count. The slots for lines behind are the slots less one, times how many of those moves went back, divided by 16 and rounded up. It's 16 even if there have been fewer moves. Two slots or more always have one for a line ahead, and three or more have one for a line behind. Near either end of the book, the spare slots go to the other side.
- The *return line* has the latest cell of the trail, and there's none while the trail is empty or counts as empty. A display with four slots or more never drops it. When the trail changes, the former one is an ordinary line again.
- A display with fewer than four slots keeps no return line, and holds just what it would with an empty trail. The trail and `BACK` still work, with a gap if need be.
- If the balance would hold the return line anyway, the lines and their order are as they'd be without it. Otherwise it's sent last, and the balance is that of a display with one slot fewer.
- A `READ` of the return line is an ordinary move, which counts in the balance and leaves the trail alone.
- Moving to a line with no column puts the place at its first cell. Asking again for the same line leaves the place alone.
- `FIND` and `SKIP` go to the first cell of the nearest fitting word after or before the reader's, and never wrap round. They count from the reader's place, and not from a line that's being waited for.
- A search compares terms, which are runs of letters and digits in any script. Soft hyphens are ignored. An accent or a vowel sign is part of the term that it follows, and any other character separates terms.
- Case doesn't count in a search, so "STRASSE" finds "Straße". Accents do, however they're encoded, and even on the last letter before a `*`. Arabic's vowel signs count as accents. Spaces after that `*` are ignored.
- A chapter begins at the first word of each paragraph whose first term is "chapter", even if that word has no term, as in "* Chapter 2".
- A `FIND` or a chapter `SKIP` adds the cell that it left to the trail, which keeps the latest 50. `BACK` removes the one that it goes to, and all later ones. Both happen only on arrival.
- A jump ends any earlier wait, even if it gives `NONE`. A `READ` ends a jump's wait, even for the same line, and that jump then never arrives.
- `BACK`'s steps are digits, however many. With a sign, they're malformed.
- A search of a 10 MB book takes under a second, and doesn't hold up other readers.
- A change of width keeps the place that the reader had when it was asked for. A move in the old view that's made after that doesn't count, and nor does one to a line that wasn't yet confirmed.
- A changed book opens at the same word number, or at its last word if it's now shorter. Its old bookmark is kept, and each opening says `changed`, until the reader moves to another cell or the display names a place. Until then its trail counts as empty, and it goes only when that bookmark does.
- After a change of table, a reader keeps their word, and their trail keeps its words.
- A book is `new` only the first time that a reader opens it, which gives them a bookmark.
- While the disk is full or failing, a reader can sign in and read, and a new place or book is `unsaved`. Any display of theirs opens there, with their latest balance and trail.
- An `unsaved` place is stored within 30 seconds of there being room (35 if the server was started on a full disk), even with no display connected, and is tried once more when the server is stopped. An older place never replaces a newer one.
- A display that has been replaced is told at once, unless it's waiting for a save or a search. Its connection gives up its room within two seconds, or seven if that save is slow. The only goodbye that it can get is `BYE replaced`, even if the server is stopping, unless memory runs out first. It may miss that if it's reading nothing, or waiting for a slow save, and a search that's waiting its turn may go unanswered.
- An `OPEN` that there's no memory for gets `REFUSED busy`, which keeps the old view. A connection that runs out of memory anywhere else gets `BYE busy`.
- A book that's empty, isn't UTF-8 or has a space in its name is logged and left out. A bad table stops the server from starting, and so do books that take over half of its memory.
