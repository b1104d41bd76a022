# Reviews

## 2027-01-09, of 4c59569
All with the built server and the sample table, unless it says otherwise.

### Bugs
**1. The digits of a split number are felt as letters.**
- Input: a book of `ISBN 9780141439761`, opened at 12 cells.
- Right answer: the last three digits can be felt as 761. README.md says that "the digits that a reader feels are just those in print". Dots 3 and 6 end a number, both in that test and in the server's own writing: "1-a" is ⠼⠁⠤⠁.
- What it did: it sent ⠼⠊⠛⠓⠚⠁⠙⠁⠙⠉⠊⠤ and then ⠛⠋⠁, with no number indicator, which reads "gfa". The book `ISBN 9780141439- gfa` gives the very same cells. Only the `split` in the first `LINE` differs, and a display has no duty to show that.
- Wider displays get it too. At 28 cells, `See www.gutenberg.org/ebooks/19033` ends with …⠼⠁⠤ and then ⠊⠚⠉⠉, or "1-ijcc".

**2. When memory is short, an `OPEN` ends the connection with no answer.**
- Input: `STET_MEMORY=256M`, and a 10 MB book (the sample, repeated). Readers sign in one after another, send `OPEN big 12 8` and stay connected.
- Right answer: `OPENED`, `REFUSED busy` or `BYE busy`. README.md says that `OPEN` is answered, and that 256 MB has room for about 30 connections.
- What it did: the 18th reader, and each one after, got `WELCOME`, and then a closed connection with no answer and no `BYE`. The log said `task stopped: Memory`. At 20 cells it began with the 28th. No place was lost, and the server kept running. At 40 cells, or with a 3 MB book, 31 opened it and the rest got `BYE busy`.

### For the owner to decide
These are gaps that README.md or NOTES.md names, or that follow from their rules. Each was tried, and could hurt a reader.
- **One jump spoils a small display for the rest of the book.** On two slots, none of 50 moves to the next line got the `waiting` gap. After one chapter `SKIP`, all 50 did, and again after a restart. On three slots, all of 50 moves back did. Reading on never empties the trail, so in the same text the only way out is to go `BACK` through all of it. The case of two slots is the open question in NOTES.md.
- **A `BACK` that the reader never felt still uses up its step.** The trail was 5.0 and 44.0, and the connection was lost just after `BACK`. The book reopened at 44.0, and the next `BACK` went to 5.0. Taking a `BACK` back with a `READ` doesn't restore the step either.
- **An edit can cost the place and the trail.** Changing only LF to CR LF gave `changed`, and `BACK` gave `NONE`. Adding a preface of three words left the reader three words early. In a copy that was cut short, one move lost the place for good: word 132 was word 44 once the whole text was back.
- **A display that names a stale place is believed.** It took a reader from word 900 to word 10, `saved`, with no way `BACK`.
- **Some print feels like other print.** "hello,world" has the cells of "helloeaworld", and "İ" has those of "I", with no unknown sign. "p's and q's" has no letter indicators, so someone who knows Unified English Braille may read "people's".
- **A table can't tell an opening quotation mark from a closing one.** With the rows `start " 236` and `end " 356` in place of the sample's, `"Hello"` had the unknown sign at each end. The table loaded with no warning.
- **Jumps miss what a reader would expect them to find.** A chapter `SKIP` passed over "IV", and over "Chapter 2" with no blank line before it, and stopped at "Chapter and verse". `FIND` of 看书 gave `NONE` in 我喜欢看书.
- **A store that's cut short can open at an older place.** After a kill, with its file cut in half by hand, word 199 opened as word 90, `resumed` and `saved`. The log told of a torn line. An emptied file stopped the server with exit code 4.
- **A book whose file name isn't UTF-8 is left out with nothing in the log.**

### Tried, with nothing else found
- About 40,000 random runs of a display that was written from README.md, with 2 to 8 slots, on a link that delayed messages and damaged lines. It never overflowed, stalled or disagreed about the place, and once it had settled, `BACK` had no gap.
- The edges of each request, the 512-byte limit, and about 110 odd words and searches, in several scripts.
- Books and data reached through links, a pipe or a folder as a book, books cut inside a character, byte-order marks, a second server on the same data, one core, and a log that can't be written.
- Books of up to 10 MB, including one long word, one-letter words and blank lines, at 6 and 255 cells. Each request settled within 0.1 s. While eight readers flooded the server, another's move took at most 40 ms.
- Fifteen kills and stops while 20 readers were saving, and a change of display while writes failed. No `saved` place was lost, and the `unsaved` one was stored once writes worked.

Not tried: a disk that's really full (a limit on file size stood in for it), a power failure, and a real display.

### What the proofs leave out
A scratch copy with all seven of these slips still passed `stet prove`. README.md now calls these jobs only tested.
- Every sign-in counts as the latest (`Recent.is_latest`).
- The store never finds a bookmark (`State.bookmark`).
- A line that the display has dropped still counts as held (`Stock.note_dropped`).
- All the spare slots go to lines behind (`lines_around`).
- An edit of a book is never noticed (`edition`, in `from_text`).
- Every cell that's sent loses all but dot 1 (`braille_text`).
- Every jump is recorded as a paragraph `SKIP`, so the trail stays empty (`follow_jump`).

## 2027-01-09, a second review, of cfc5d58
The code is the same as in the review above, so this one looked elsewhere. All with the built server and the sample table, unless it says otherwise. Disk faults were put into the server's system calls with strace, as in `-e inject=fdatasync:delay_enter=4s`.

### Bugs
**1. With a library that nearly fills memory, no new place is ever saved, although the disk is fine.**
- Input: `STET_MEMORY=256M`, and 30 books of 1 MB (the sample, repeated). Ann's saved place is 44.0. She reads 100 lines at 20 cells, to 456.0. The server is stopped with SIGTERM and started again, and she opens the book.
- Right answer: 456.0, or else a server that refuses to start with that many books. README.md gives only a full or failed disk as a reason for `unsaved`. It says that books take six times their size, which is 180 MB here.
- What it did: all 100 moves were `unsaved`, it exited with code 0, and the book opened at 44.0. The log said `memory is full, so nothing was saved`. With 32 books, waiting a minute didn't help. With 29, every move was saved.
- With 40 books, it printed `listening` and kept running, but `HELLO` had no answer and no `BYE` in 40 seconds.

**2. A replaced display is told `BYE stopping`, by a server that isn't stopping.**
- Input: each sync takes 1.5 s. Ann sends `READ 1 1`, and signs in on another display 0.1 s later.
- Right answer: `BYE replaced`, or no `BYE`, which is all that README.md and NOTES.md allow. The reason matters, since only `replaced` tells a display not to reconnect by itself.
- What it did: the old display got its `AT`, and then `BYE stopping`, in 4 runs of 4. A display that then reconnected displaced the one that Ann had picked up. With syncs of 0.5 s, it got `BYE replaced`.
- It needs no disk fault. In a 10 MB book of "a a a …", 50 readers and then Ann each sent `FIND` for 200 a's and a b, and she signed in again while hers was waiting. That gave `BYE stopping` in 6 runs of 6.

**3. While saves are slow, replaced displays keep their room for six seconds, and keep other readers out.**
- Input: `STET_MEMORY=256M`, and each sync takes 8 s. Ann signs in 32 times, 10 ms apart, and each time sends `OPEN` with a new place. Then Bo signs in.
- Right answer: `WELCOME` within two seconds. NOTES.md gives a replaced display that long, even if it's "waiting for a slow save", and rule 11 depends on it.
- What it did: Bo got `BYE busy` for 5.7 s. A single replaced connection lasted 2.9 s with syncs of 1.5 s, and 6.0 s with syncs of 4 s.

**4. The end of a split word is felt as another word.** This is like the first review's bug 1, but with letters, so mending numbers alone would leave it.
- Input: a book of `a responsibility.`, opened at 14 cells.
- Right answer: the last "y" can't be taken for "you". NOTES.md says that letters that would be read as another word's contraction get the letter indicator, and the server does write "NASA-x" with one.
- What it did: it sent ⠗⠑⠎⠏⠕⠝⠎⠊⠃⠊⠇⠊⠞⠤ and then ⠽⠲, the very cells of `a responsibilit- you.` At 12 cells, "individuality," does the same, and "www.gutenberg.org" has the cells of "www.gutenberg- disorg".

**5. A search with `*` passes over Arabic that has its vowel signs.**
- Input: a book of `x كِتَابُ y`, and `FIND 1 next كِتَاب*`, which is that word without its last vowel sign.
- Right answer: `FOUND`, since the text begins the book's term. NOTES.md makes an exception only for an accent, and names vowel signs apart from accents. Hebrew's `ש*` finds שָׁלוֹם, and Hindi's `किताब*` finds किताबें.
- What it did: `NONE`. If the owner counts Arabic's vowel signs as accents, NOTES.md should say so.

### For the owner to decide
- **A slow disk can lose moves at a change of display.** With syncs of 4 s, Ann moved through lines 1 to 6, and then signed in on another display. It opened at line 1, `resumed` and `saved`, though she had sent all six moves first.
- **A table's row that has both letters and punctuation is accepted, and never used.** `word to-day` and `word 'tis` loaded with no warning. `word can't` is used for a straight apostrophe, but not for "can’t".
- **Only the digits 0 to 9 count as numbers in braille.** With rows that give ١ and ٢ the dots of 1 and 2, "١٢" was ⠁⠃, with no number indicator. With `anywhere ½ 3456-1-34-12`, the a of "½a" had no letter indicator, and so reads as a digit.
- **In a script with no spaces, `FIND` can land far from its match.** It goes to the start of the word, which is the whole paragraph. In Chinese at 20 cells, that was over 60 lines early, and from there the same search gave `NONE`.
- **Turkish case counts in a search.** "istanbul" didn't find "İstanbul", and "ILIK" didn't find "ılık".
- **A server can't be started while its disk's writes and syncs fail,** or for the first time on a full disk. It exits with code 1, so nobody can read. With its data already there, it did start on a full disk.
- **Removing the data folder under a running server leaves it `unsaved`,** and the next start has no places. Copying an older backup over the live files is worse: later moves were called `saved`, and then the server wouldn't start, with exit code 4.

### Tried, with nothing else found
- Writes and syncs that failed with EIO, ENOSPC, EDQUOT or EROFS, with a change of display meanwhile. Each place was called `unsaved`, and was there after the fault ended and the server was killed or interrupted.
- 300 readers at once, who made about 520,000 moves, jumps and changes of width, and then a kill. Memory and the data stayed level, and every place came back.
- Data from two releases before jumps, after a kill and after a stop. It opened at the same cell. Those releases then refused the newer data, and left it whole.
- The real timeouts: ten minutes of silence, with and without `PING`, and 30 seconds for half a line. Also half a line at a close or a replacement, and SIGHUP.
- 100 silent strangers with 256 MB, and 300 wrong tokens. A reader could still sign in.
- Tables with a byte-order mark, CR LF, eight dots or 5,000 rows, about 100 more odd words, and 10 MB of Russian and of Chinese.

Still not tried: a power failure, and a real display.
