# A Book Under the Fingers

This is a TCP server for people who read long books on a small braille display. Such a display holds only a few lines, and to a deafblind reader a line that hasn't arrived could pass for the end of a paragraph. So the server keeps the display stocked with checked lines around the reader's place, and signals any line that isn't there.

It translates books with a table of contractions that you supply, and wraps them to each display's width. A reader who often goes back gets more lines behind them. When they reconnect, on any display, they're at the same word. They can also find a passage, skip to a paragraph or a chapter, and come back.

## Running it
From the top of the project, build the server and start it with the sample table and book:

    stet build
    READERS=ann:a-long-secret-for-ann tmp/main --listen 127.0.0.1:9000 \
      --table sample/english.table --books sample/books

It prints `listening on 127.0.0.1:9000` when it's ready, and runs until you stop it. READERS lists who may read, as `name:token` pairs with commas between them. Make each real token from at least 16 random bytes. Places are saved in the folder `data`, or the one that `--data` names.

Then play the part of a display, in another bash:

    exec 3<> /dev/tcp/127.0.0.1/9000
    printf '%s\n' 'HELLO a-long-secret-for-ann' 'OPEN alice 20 2' 'GOT 1 1 8c9c57f2' \
      'READ 1 1 3' 'OPEN alice 40 2' >&3
    timeout 1 cat <&3

That signs Ann in, and opens the book "alice" on a display of 20 cells that has room for two lines. It confirms line 1, marks the word "get" on it, and changes to 40 cells, where her place is still word 4. The first time, it prints this:

    WELCOME ann
    OPENED 1 27 new
    AT 1 0 2 0.0 saved
    LINE 1 0 0.0 3.0 word ⠀⠀⠠⠁⠇⠊⠉⠑⠀⠺⠁⠎⠀⠃⠑⠛⠔⠝⠬ 1dc58032
    LINE 1 1 3.0 8.0 word ⠞⠕⠀⠛⠑⠞⠀⠧⠀⠞⠊⠗⠫⠀⠷ 8c9c57f2
    DROP 1 0
    AT 1 1 3 4.0 saved
    OPENED 2 13 resumed
    AT 2 0 23 4.0 saved
    LINE 2 0 0.0 8.0 word ⠀⠀⠠⠁⠇⠊⠉⠑⠀⠺⠁⠎⠀⠃⠑⠛⠔⠝⠬⠀⠞⠕⠀⠛⠑⠞⠀⠧⠀⠞⠊⠗⠫⠀⠷ 4ed37b8d
    LINE 2 1 8.0 18.0 word ⠎⠊⠞⠞⠬⠀⠃⠽⠀⠓⠻⠀⠎⠊⠌⠻⠀⠕⠝⠀⠮⠀⠃⠁⠝⠅⠂⠀⠯⠀⠷⠀⠓⠁⠧⠬ 6cdf5273

If you run it again, the book opens where Ann left it.

| The exit code | Means that |
|-|-|
| 0 | The server was stopped with SIGTERM, and shut down in order. |
| 2 | A setting is bad. It may be a flag, READERS, the table or the folder of books, or the books may need more memory. |
| 3 | Another server is using the data. |
| 4 | The data is damaged. |
| 1 | Something else failed. For example, the port is in use, or the disk can't be written at startup. |

## Books and the table
Each NAME.txt in the folder is a book, in UTF-8, with a blank line or U+2029 between paragraphs. A line ends with LF, CR LF or a lone CR. A book that's empty, isn't UTF-8 or has a space in its name is logged and left out. The books are read at startup, which takes about a second for each 10 MB, and about seven times their size in memory, of which nearly half is for searches. That's for English prose, and a book of one-letter words takes up to twice as much.

**The books may take half of the server's memory,** less the few MB that the program itself may need. Its memory is `STET_MEMORY`, as in `STET_MEMORY=256M`, or else the container's or the machine's. If they take more, the server says that `STET_MEMORY` is too small for the books and exits with code 2, before it listens or touches the data. So 256 MB has room for about 17 books of 1 MB.

A row of the table is a usage, some lower-case print and its dots, as in `later ness 56-234`. A line that begins with # is a comment. The usage says where in a word the row applies: `anywhere`, `word` (the whole word), `start`, `middle`, `end` or `later` (anywhere but the start). The longest row that applies is used. Four more rows are required, which are `indicator capital`, `number`, `letter` and `unknown`, each with its dots. A bad table stops the server from starting. The sample has only the commonest signs of Unified English Braille.

A character that the table lacks is shown as the `unknown` sign. A word is translated as if its soft hyphens (U+00AD) weren't there, unless it has nothing else. Each paragraph is indented by two cells.

## The protocol
Each message is a line of UTF-8, with spaces between its fields, and a display's has at most 512 bytes before its LF or CR LF. Lines, columns, words and cells are counted from 0. A *place* is a word of the book and a cell of that word, as in `4.0`. A *view* is one opening of a book, and its line numbers mean nothing in another.

| The display sends | To |
|-|-|
| `HELLO token` | Sign in, first of all. The answer is `WELCOME name`. |
| `OPEN book width slots [place]` | Open a book, or change width. It has 1 to 255 cells, and room for 2 to 1,000 lines. With no place, the book opens where the reader was. A cell that the word lacks stands for its first. The answer is `OPENED` or `REFUSED`. |
| `READ view line [column]` | Say that the reader has moved to a line, or wants to. The column marks the cell under their finger. The answer is `AT` or `GAP`. |
| `FIND view next\|previous text` | Jump to a passage. The answer to any jump is `FOUND` or `NONE`. |
| `SKIP view next\|previous paragraph\|chapter` | Jump to the start of a paragraph or a chapter. |
| `BACK view [steps]` | Jump to the latest cell on the trail, or to the one that's `steps` from its end. |
| `GOT view line check` | Confirm a line whose check is right. |
| `AGAIN view line` | Ask for a line that it has no good copy of. |
| `DROPPED view line`, `KEPT view line` | Answer a `DROP`. |
| `PING` | Get a `PONG`. Ten minutes of silence end the connection. |

| The server sends | Which means |
|-|-|
| `OPENED view lines status` | Discard the old view. The status is `new`, `resumed` or `changed`, which warns that the book's text isn't what it was, so the place may be another word. |
| `REFUSED reason` | Keep the old view. The reason is `book`, `width`, `slots`, `place`, `busy`, when there's no memory for the view just now, or `narrow`, when a sign wouldn't fit in a line. If several things are wrong, it's the first in that order. |
| `AT view line column place safety` | This is the reader's place. It's `saved`, together with their trail, or `unsaved` if the disk is full or has failed. The server then keeps it in memory until it can be saved, so only a restart can lose it. |
| `LINE view line from to ending cells check` | Store this line. Its `to` is the next line's `from`. It ends a `word`, a `paragraph` or the `book`, or is a `split` word, and then its last cell is dot 5 (⠐), braille's sign that a line continues. The cells are Unicode braille. The check is the CRC-32, in hex, of all that comes before the last space. |
| `DROP view line` | Discard this line, unless it's the one being read. Its slot isn't used again until the display answers. |
| `GAP view line reason cells` | The line isn't there: it's before the `start`, after the `end`, or `waiting` to be confirmed, when `AT` will follow. Show these cells, unless the line has arrived or the reader has moved on meanwhile. They're one blank, and then two signs and two blanks in turn: `⠀⠿⠿⠀⠀⠿⠿⠀` for `waiting`, with ⠉ for `start` and ⠤ for `end`. |
| `FOUND view line column` | The jump goes to this cell. All that `READ view line column` would bring follows: `AT`, or the `waiting` gap and later `AT`. It also waits if a `DROP` for that line hasn't been answered yet. |
| `NONE view cells` | The jump has nowhere to go, and the place stays. Show these cells, which are a gap's row made with ⠒. |
| `STALE view` | That view isn't open, so the message was ignored. |
| `BYE reason` | The connection is over: `bad`, `denied`, `busy` (which includes running out of memory), `idle`, `stopping`, or `replaced` by the reader's newer display. Only a server that's stopping says `stopping`, and a replaced display is given no other reason, unless memory runs out first. After `replaced`, reconnect only when the reader asks, or two displays will keep displacing each other. A display that's over a second behind with its replies is disconnected without it. |

A display has these duties of its own:
- It moves at once to a line that it holds, and sends `READ`. For any other, it sends `READ` and shows the `waiting` row, and never a blank one, until it has confirmed that line. Until then, the line being read is still the old one.
- It goes by line numbers, since **its lines may have a hole between them**. It might hold 2, 5, 6 and 7, where 2 is the return line. The line after 2 is still 3, so a move there shows the `waiting` row, and never line 5.
- It shows that row too if the reader runs out of lines while it's disconnected.
- When it reconnects, or comes back from another book, it opens the book with no place, and then catches up if it has to.
- When it sends a jump, it stops waiting for any line, as the server does. It sends one only while it holds the line being read, and sends no other jump and no `OPEN` until that one has been answered.
- It treats `FOUND` as a `READ` that it has sent, unless the reader has moved on meanwhile. It doesn't send that `READ`, which would take the jump's place and leave the trail as it was. If the line is damaged, it sends `AGAIN`.
- If the reader moves on before a jump is answered, it first sends `READ` for the cell that they were on. The jump may have moved their place already, and a `READ` that ends in a gap wouldn't move it back.

**Jumps.** `FIND` and `SKIP` go to the first cell of the nearest fitting word after or before the reader's, and never wrap round. `FIND` searches the print for the text's *terms*, which are its runs of letters and digits, whole and one after another, even across paragraphs. Case and soft hyphens don't count, and accents do. If the text ends with `*`, its last term need only begin one of the book's. A word fits if a match begins in it, so `cab man` and `man` both find "cab-man". A search of 10 MB takes about 20 ms, or 120 ms for one that nearly matches everywhere, and other readers are answered meanwhile.

**The trail.** Each reader has one in each book. When a `FIND` or a chapter `SKIP` arrives, the cell that it left is added, and the latest 50 are kept. When a `BACK` arrives, its cell and all later ones are removed. The trail is saved with the place, and counts as empty while the book opens as `changed`.

**The return line** is the one that has the latest cell of the trail, if there is one. On four slots or more, the server keeps it on the display however far the reader goes, so once the display has settled, `BACK` by one step has no gap. If the display would hold it anyway, nothing changes. Otherwise the lines around the reader are those that a display with one slot fewer would hold, and if it's lacking, as after an `OPEN` or a `BACK`, it's sent after them. A `READ` of it is an ordinary move, and leaves the trail alone. When the trail changes, it's an ordinary line again.

**Catching up.** The reader may have made moves that no `AT` has called `saved`, while they were disconnected, as the connection dropped or while the disk was failing. So the display remembers the last word that was called `saved`, or else the one where the book opened, and each that they've moved to since. If the book opens at one of those, it sends `OPEN` again with their place. That's their line's `from`, or the cell under their finger, which it finds by counting on from there. If the book opens at any other word, they've read on with another display, and it leaves them there.

## Limits

### For a reader
- **An edited book may not have the same word.** The reader is warned with `changed`, and the server doesn't search for it. Any edit counts, even of line endings alone, and hides the trail. If they then move, the old place and trail are gone, even if the old text is put back.
- **Moves can be lost behind a slow save.** If the reader signs in on another display meanwhile, the moves that were still waiting are dropped, and the book opens at the one that was being saved.
- **A jump can be cut off by a lost connection.** If it arrived but its `AT` was lost, the display can't tell that from reading on another, so the reader is left where it went, even if they had read on. `BACK` undoes a `FIND` or a chapter `SKIP`. If its line's `GOT` was lost, catching up restores the place, but the jump leaves the trail as it was.
- **A `BACK` that the reader never felt still uses up its step,** if it arrived just as the connection was lost. Taking a `BACK` back with a `READ` doesn't restore the step either.
- **Two or three slots keep no return line,** since it would cost the reader their line ahead or behind. They hold just what they would with an empty trail, so `BACK` gets the `waiting` gap unless its line is near.
- **A chapter is any paragraph whose first term is "chapter".** So headings such as "IV", "Part One" or "Chapitre 2" are missed, and so is one with no blank line before it. A line of the contents, or a paragraph that begins "Chapter and verse", counts as one.
- **A term is never divided,** so in a script that has no spaces, `FIND` matches only from the start of a run of letters. It also goes to the start of the word, which there may be a whole paragraph.
- **A search doesn't know Turkish case, and counts Arabic's vowel signs as accents.** So "istanbul" doesn't find "İstanbul", and a search with `*` misses an Arabic word if it leaves out the sign on its last letter.
- **Searches share the spare cores with openings.** If dozens of readers search at once, another's `OPEN`, `FIND` or chapter `SKIP` waits its turn. Moves, `BACK` and paragraph `SKIP`s don't.
- **A width that's too narrow for a sign is refused.** The indent takes two cells, so one or two are always refused, and ordinary text needs five or more with the sample table.
- **The rest of a split word can mislead if its line is felt alone.** No indicator is repeated, so the last digits of a number feel like letters, and the y of "responsibility" like "you". Only the dot 5 on the line before tells otherwise.
- **The indicators are simpler than Unified English Braille's, so some print feels like other print.** The comma of "hello,world" feels like the sign for "ea", "İ" feels like "I", and "p's" has no letter indicator. "1.AB" is written like "1AB", with a capital indicator before each letter.
- **A zero-width character in a word is felt as the unknown sign,** unless it's a soft hyphen or the table has a row for it. U+200B also divides the word for a search, so "wonder" isn't found if it has one after "won".
- **A no-break space ends a word,** as any white space does.

### For an operator
- **The connection isn't encrypted, and anyone who has a reader's token can read as them.** Use a tunnel on a network that you don't trust.
- **A table can't express everything,** and a row that's never used gets no warning.
  - It can't change the rules for indicators, and only 0 to 9 count as digits. So "١٢" and "½" get no number indicator, and a letter after them gets no letter indicator.
  - It can't tell an opening quotation mark from a closing one with `start` and `end`.
  - A row that has both letters and punctuation, such as `word to-day` or `word 'tis`, is never used. An apostrophe between two letters is allowed, but a row for "can't" doesn't cover "can’t".
- **A table whose own sign ends with dot 5 alone can mislead a reader,** since a line that ends with that sign feels like a split one. The sample has no such sign.
- **A book whose file name isn't UTF-8 is left out,** with nothing in the log.
- **The books are measured after each one is loaded.** So a single book that's larger than the container's or the machine's memory can get the server killed before it can refuse to start.
- **Each view takes 8 bytes for each line of its book.** That's 6 MB for a 10 MB book at 12 cells, so 256 MB has room for 17 of those, and later ones get `REFUSED busy`. While memory is that short, any request of a display with a large view may get `BYE busy`, even if that display has just been replaced. The reader's saved place is kept.
- **A connection that's been replaced can keep its room for up to two seconds, or seven if it's waiting for a slow save.** With 256 MB there's room for about 30, so that many stuck displays in one burst get others `BYE busy` for that long.
- **A failed sync leaves each new place `unsaved`** until the disk works again. While a save is slow, that display gets no more lines.
- **The server can't start while the disk's writes or syncs fail,** or for the first time on a full disk. It exits with code 1.
- **A server that was started on a full disk can take 35 seconds to store an `unsaved` place** once there's room. Stet's store then waits up to about 32 seconds between its own tries, and can't be hurried. Otherwise it takes about one.
- **A store that's been cut short or overwritten loses places.** If its file is cut short, a book may open at an older place, as `resumed` and `saved`, or the server exits with code 4. If a backup is copied over a running server's files, later moves may be called `saved` and the next start exit with code 4. If its folder is removed, later moves are `unsaved`, and the next start has no places.
- **A release from before jumps can't open the data** once this one has used it. Its own bookmarks open here, with an empty trail.

### For the author of a display's driver
- **The protocol and the table's format are this program's own,** so a real display needs a small driver. A line is *checked* in that it carries a checksum, and counts as held only once the display has confirmed it.
- **`OPEN` carries no ticket,** so the server believes any place that a display names, and catching up is the display's duty. If the reader has moved on two displays, the one that reached the server wins, unless it stopped at a word that the other has passed through. A stale place is saved like any other, and `BACK` doesn't undo it.
- **The server never takes a jump back.** If a display skips its `READ` for the cell that the reader was on, and their move ended in a gap, the place stays the jump's, and the server keeps asking to drop the line that the display is on.
- **A display that's disconnected with no `BYE` can't tell that it was replaced.** If it reconnects by itself, it displaces the reader's newer display once.

## What's proved
These hold for every text, table, width and order of messages, unless the work is cut short, as when memory runs out. The proofs trust Stet's libraries, above all on where words end, on Unicode's accents and lower case, on who owns a token, and on what the store has saved.

They're about what the server decides, and "confirmed", "has a slot" and "unanswered `DROP`" mean what its own record of the display says. The jobs around them are under "What's only tested".

**The book**
- **No print is left out or repeated.** A word's signs stand for all of its characters, once each and in order. Soft hyphens are left out, unless the word has nothing else. Each sign is the table's for that print. The unknown sign stands for one character, and never for one that has an `anywhere` row.
- **The book has the text's words,** and a place's word number counts them, whatever the table. Its paragraphs end just at the text's blank lines, and at its end.
- **A contraction is never split.** Each sign is marked in the book as one, together with its indicators, and no line ends inside one. A width is refused as narrow only if some sign is longer than the width less three.

**The lines**
- **Lines join up.** Each cell of the book is in exactly one line, in order, with one blank between words. A line fits the display, and says that a paragraph or the book has ended exactly when it has.
- **A line takes as many words as fit.** A word is split only if it's too long for a line of its own, counting the indent if it begins a paragraph.
- **A line that ends inside a word ends with dot 5,** and any other with its last word's own last cell.
- **A column marks the cell under the finger,** even if the line had to be waited for. On a blank or a split line's dot 5 it marks the cell before, and on an indent the cell after.
- **A gap is signaled.** Asking for a line gives that line if it's confirmed, and otherwise the right kind of gap. Only the right check confirms a line, and within a view the place moves only to a confirmed line that the reader last asked for.
- **A gap can't be taken for text.** Its row differs from every line of every book, from a blank row and from the other gaps' rows. So does the row of `NONE`.
- **A reader who rereads is allowed more lines behind.** The number of slots allowed for them follows the rule in NOTES.md.
- **The line being read keeps its slot,** and the server never asks to drop it. The server goes by the last move that it heard of, so if a `DROP` crosses a newer move, the display has to answer `KEPT`. No more slots are taken than the display has, and each line that's sent has one.

**Jumps**
- **A search passes over no match.** `FIND` and `SKIP` go to the first cell of the nearest word that fits in that direction, and find nothing only if there's none. The terms that are searched are those of the text's words, whatever the table or the display.
- **A jump is answered.** `NONE` leaves the place and the trail alone. `FOUND` comes with either an arrival at that very cell or the `waiting` gap. The jump arrives as soon as its line is confirmed, and no sooner. Unless the reader is already on that line, it also waits for any unanswered `DROP` of it.
- **`BACK` leads to the very cell that was left,** on any display, if the book and the table are the same. Within a view, the trail changes only when a `FIND`, a chapter `SKIP` or a `BACK` arrives, and then as "The trail" says. Those three never count as rereading.
- **The return line is kept, on four slots or more.** The server never asks to drop the line that one step `BACK` would go to. Once each `DROP` is answered, that line has a slot.
- **A line that's waited for is kept in the same way,** on any display. Stocking the display never changes the reader's place, their trail or their record of rereading.
- **The next line is kept too, whatever the trail,** and on three slots or more the one before, while the reader isn't waiting for another.
- **The trail goes with the place.** Opening a book keeps it, or gives an empty one if the book opens as `changed`. It's part of the bookmark, so what's proved below about saving and privacy covers it.

**The place**
- **A book opens where it should.** That's the place that the display names, if it names one. Otherwise a book that's already open stays at the very same cell, and any other opens at the bookmark that's found for it. A refusal, or a message about another view, saves nothing and keeps the old view.
- **A bookmark opens at the same cell** at any width, if the book and the table are the same. Otherwise it opens at the same word number, or at the last word if there's no such word.
- **Only the reader replaces a bookmark,** by moving to another cell, going `BACK` or naming a place. Reconnecting or changing width leaves it as it is, even if the book has changed.
- **`saved` means that the store has the place.** An `AT` says so only once the store has accepted this reader's bookmark for that very cell, or a later one from their next display.
- **An older place never replaces a newer one,** even if two saves overlap. A place that can't be saved is kept in memory until it has been, and the book opens there meanwhile.
- **No other reader can move the place.** A connection reads and saves only the places of the reader whose token it gave, and a save changes no other reader's or book's place.
- **The place is private.** What the server remembers for one reader never depends on another reader's places or sign-ins (src/privacy.stet). That doesn't cover how long a reply takes, or a disk or memory that's full or failing, which all readers share.

**Goodbyes**
- **When the listener ends a connection, it says `stopping` only if the server has been told to stop.**

## What's only tested
Nothing in this section is proved. Many of the proved rules depend on the first two points.

- **The messages themselves.** Examples cover reading a request, handing it to the proved code, and writing and sending the replies, with their cells and checks. They also show that a valid request isn't refused.
- **The server's record of what a display holds.** A display that follows the protocol ends up full, never overflows and agrees with the server about the place. That's tried as messages cross each other, a jump, a change of width, a reconnection or a crash, apart from a jump that's cut off.

**The book**
- Translation is compared with a plain version, on generated tables and words. That covers choosing among the rows that match, and marking capitals, numbers and letters.
- With the sample table, the digits that a reader feels are just those in print, if they read on through a dot 5 into the next line.
- Examples cover reading the table's file, loading the books, and dividing a text into its lines.
- Every word gets at least one sign. The server also checks that for each word as it loads a book.

**The lines**
- Examples cover how much of a split word goes on each line, counting a reader's moves back, and choosing the lines ahead and behind from that count.
- With the sample table, no word ends with dot 5.

**Jumps**
- Jumps are compared with a plain version, on generated books and tables. Examples cover dividing text into terms, the rules for case, accents and `*`, and counting a paragraph `SKIP` as a move.
- Through changes of display, full disks and crashes, `BACK` retraces each jump.
- After generated moves and jumps, a settled display holds just the lines that "The return line" says, and two or three slots hold just what they would with an empty trail. Examples cover the order in which those lines are sent.
- On four slots or more, `BACK` by one step has no gap once the display has settled, even after a change of display, a full disk or a crash.
- The built server searches 10 MB in under a second, and answers another reader meanwhile.

**The place**
- The store finds a reader's bookmark, and keeps it through crashes and power failures.
- Through generated edits of a book, the server notices each change. The book opens at the word that the reader last chose, and says `changed` just if they chose it in another text.
- However the disk fills and empties, each opening is at the reader's last move, and saving it is tried again. A crash takes them back no further than the last place that was called `saved`, and not at all once there's been room for 30 seconds, or 35 if the server was started on a full disk.
- A display can't move the place once it has been replaced, and going back to an earlier display doesn't undo what was read on another.
- One reader's whole replies are the same with and without another reader. Like the proof of privacy, that leaves out timing, and a disk or memory that's full or failing.

**Goodbyes and starting up**
- Examples cover when a display gets each goodbye. A replaced display that's behind a slow save or a search gets no goodbye but `replaced`.
- A connection that's been replaced is gone within two seconds, even if it reads nothing or keeps sending. So displays that keep reconnecting or get stuck don't shut other readers out. Behind a slow save it's gone within seven.
- When its memory runs out, the built server answers each `OPEN` or says `BYE busy`, and a reader who's refused reads on in their old view.
- As a library of any of three kinds grows, the built server either answers a reader and saves their place, or refuses to start and says why.
- A bad setting gives exit code 2, and data that's in use gives 3.

The tests' full disks and power failures are simulated, and no real display has been tried.
