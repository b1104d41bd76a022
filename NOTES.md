# Notes

## Rules that must always hold
1. The lines that my display has confirmed join up, with no word missing or repeated. If it lacks a line between two of them, their numbers show it, and rule 2 applies.
2. If I ask for a line that isn't there, I'm told so. A gap never feels like the end of a paragraph, and no line feels like a gap.
3. A contraction is never split between two lines.
4. The line that I'm reading is never discarded to make room for another.
5. When I come back, even on a display of another width, I'm at the same word.
6. My display is never sent more lines than it has room for, or a line that's wider than it is.
7. Nobody else can move my place, and nor can a display that I've put down.
8. Nothing that another reader is sent depends on what I read, or where I am in it.
9. If I'm told that my place is saved, it's kept until I move again, whatever fails.
10. While the server runs, a full disk never sends me back to an older place.
11. A display that I've put down can't keep another reader out for more than two seconds, or seven if the disk is slow.
12. No character that can be seen in print is left out of my lines.
13. A search never passes over a match, and finds the same words on any display.
14. `BACK` returns me to the very cell that I jumped from, even on another display.
15. A jump never leaves me in silence, or moves me to a line that my display hasn't confirmed.
16. Once my display has settled, if it has four slots or more, going back one step doesn't make me wait for my line. Keeping that return line never changes where a move or a jump takes me, and on two or three slots, having jumped never costs me a line ahead or behind.
17. With the sample table, I can always feel whether a line ends inside a word.
18. A running server answers my `HELLO` and my `OPEN`, if only with a goodbye, and any goodbye gives a true reason. A display that I've put down gets `BYE replaced` or no goodbye, unless memory runs out, when it can get `BYE busy`.

## Other rules
These are the ones that neither SPEC.md nor README.md gives.

**Braille**
- For contractions and capitals, punctuation ends a word, as in "1st-rate", but an apostrophe between two letters doesn't. For lines and places, only white space does.
- A word that's all capitals, with no digit, gets the capital indicator twice. In any other, a contraction isn't used where it would hide a capital.
- A word with a digit in it isn't contracted, and a letter after a digit gets the letter indicator. Letters that follow a digit with only full stops or commas between are written just as if they came straight after it.
- Letters that would be read as another word's contraction are spelled out, with the letter indicator if that isn't enough. So a sign that the table gives to two whole words is used for neither.
- Of two rows that are as long, the earlier one is used.

**Moves**
- The balance follows the reader's last 16 moves in that book, on any display. A paragraph `SKIP` counts as a `READ` would, and other jumps don't count. The slots for lines behind are the slots less one, times how many of those moves went back, divided by 16 and rounded up. It's 16 even if there have been fewer moves. Two slots or more always have one for a line ahead, and three or more have one for a line behind. Near either end of the book, the spare slots go to the other side.
- A `READ` with no column puts the place at the line's first cell, unless the reader is already on that line.
- A change of width keeps the place that the reader had when it was asked for. A move in the old view that's made after that doesn't count, and nor does one to a line that wasn't yet confirmed.

**Jumps**
- A jump counts from the reader's place, and not from a line that's being waited for. It ends that wait even if it gives `NONE`. A `READ` ends a jump's wait, even for the same line, and that jump then never arrives.
- In a search, letters and digits may be of any script. An accent or a vowel sign is part of the term that it follows, and any other character but a soft hyphen separates terms.
- "STRASSE" finds "Straße". An accent counts however it's encoded, and even on the last letter before a `*`. Spaces after that `*` are ignored.
- A chapter begins at its paragraph's first word, even if that word has no term, as in "* Chapter 2".
- `BACK`'s steps are digits, however many. With a sign, they're malformed.

**Bookmarks**
- A book is `new` only the first time that a reader opens it, which gives them a bookmark.
- Each opening of a changed book says `changed`, until the reader moves to another cell or the display names a place. Only then does the old trail go, along with the old bookmark.
- After a change of table, a reader's trail keeps its words.
- While the disk is full or failing, a reader can sign in and read, and even a new book is `unsaved`. Any display of theirs opens with their latest balance and trail.
- An `unsaved` place is stored even if no display is connected, and is tried once more when the server is stopped.

**Goodbyes**
- A display that has been replaced is told at once, unless it's waiting for a save or a search. It may miss its goodbye if that save is slow, and a search that's waiting its turn may go unanswered.
