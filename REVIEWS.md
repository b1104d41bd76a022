# Reviews

## 2027-01-09, of 4c59569
All with the built server and the sample table, unless it says otherwise.

### Bugs
**1. The digits of a split number are felt as letters.**
- Input: a book of `ISBN 9780141439761`, opened at 12 cells.
- Right answer: the last three digits can be felt as 761. README.md says that "the digits that a reader feels are just those in print". Dots 3 and 6 end a number, both in that test and in the server's own writing: "1-a" is ⠼⠁⠤⠁.
- What it did: it sent ⠼⠊⠛⠓⠚⠁⠙⠁⠙⠉⠊⠤ and then ⠛⠋⠁, with no number indicator, which reads "gfa". The book `ISBN 9780141439- gfa` gives the very same cells. Only the `split` in the first `LINE` differs, and a display has no duty to show that.
- Wider displays get it too. At 28 cells, `See www.gutenberg.org/ebooks/19033` ends with …⠼⠁⠤ and then ⠊⠚⠉⠉, or "1-ijcc".

**2. When memory is short, an `OPEN` ends the connection with no answer.**
- Input: `STET_MEMORY=256M`, and a 10 MB book (the sample, repeated). Readers sign in one after another, send `OPEN big 12 8` and stay connected.
- Right answer: `OPENED`, `REFUSED busy` or `BYE busy`. README.md says that `OPEN` is answered, and that 256 MB has room for about 30 connections.
- What it did: the 18th reader, and each one after, got `WELCOME`, and then a closed connection with no answer and no `BYE`. The log said `task stopped: Memory`. At 20 cells it began with the 28th. No place was lost, and the server kept running. At 40 cells, or with a 3 MB book, 31 opened it and the rest got `BYE busy`.

### For the owner to decide
These are gaps that README.md or NOTES.md names, or that follow from their rules. Each was tried, and could hurt a reader.
- **One jump spoils a small display for the rest of the book.** On two slots, none of 50 moves to the next line got the `waiting` gap. After one chapter `SKIP`, all 50 did, and again after a restart. On three slots, all of 50 moves back did. Reading on never empties the trail, so in the same text the only way out is to go `BACK` through all of it. The case of two slots is the open question in NOTES.md.
- **A `BACK` that the reader never felt still uses up its step.** The trail was 5.0 and 44.0, and the connection was lost just after `BACK`. The book reopened at 44.0, and the next `BACK` went to 5.0. Taking a `BACK` back with a `READ` doesn't restore the step either.
- **An edit can cost the place and the trail.** Changing only LF to CR LF gave `changed`, and `BACK` gave `NONE`. Adding a preface of three words left the reader three words early. In a copy that was cut short, one move lost the place for good: word 132 was word 44 once the whole text was back.
- **A display that names a stale place is believed.** It took a reader from word 900 to word 10, `saved`, with no way `BACK`.
- **Some print feels like other print.** "hello,world" has the cells of "helloeaworld", and "İ" has those of "I", with no unknown sign. "p's and q's" has no letter indicators, so someone who knows Unified English Braille may read "people's".
- **A table can't tell an opening quotation mark from a closing one.** With the rows `start " 236` and `end " 356` in place of the sample's, `"Hello"` had the unknown sign at each end. The table loaded with no warning.
- **Jumps miss what a reader would expect them to find.** A chapter `SKIP` passed over "IV", and over "Chapter 2" with no blank line before it, and stopped at "Chapter and verse". `FIND` of 看书 gave `NONE` in 我喜欢看书.
- **A store that's cut short can open at an older place.** After a kill, with its file cut in half by hand, word 199 opened as word 90, `resumed` and `saved`. The log told of a torn line. An emptied file stopped the server with exit code 4.
- **A book whose file name isn't UTF-8 is left out with nothing in the log.**

### Tried, with nothing else found
- About 40,000 random runs of a display that was written from README.md, with 2 to 8 slots, on a link that delayed messages and damaged lines. It never overflowed, stalled or disagreed about the place, and once it had settled, `BACK` had no gap.
- The edges of each request, the 512-byte limit, and about 110 odd words and searches, in several scripts.
- Books and data reached through links, a pipe or a folder as a book, books cut inside a character, byte-order marks, a second server on the same data, one core, and a log that can't be written.
- Books of up to 10 MB, including one long word, one-letter words and blank lines, at 6 and 255 cells. Each request settled within 0.1 s. While eight readers flooded the server, another's move took at most 40 ms.
- Fifteen kills and stops while 20 readers were saving, and a change of display while writes failed. No `saved` place was lost, and the `unsaved` one was stored once writes worked.

Not tried: a disk that's really full (a limit on file size stood in for it), a power failure, and a real display.

### What the proofs leave out
A scratch copy with all seven of these slips still passed `stet prove`. README.md now calls these jobs only tested.
- Every sign-in counts as the latest (`Recent.is_latest`).
- The store never finds a bookmark (`State.bookmark`).
- A line that the display has dropped still counts as held (`Stock.note_dropped`).
- All the spare slots go to lines behind (`lines_around`).
- An edit of a book is never noticed (`edition`, in `from_text`).
- Every cell that's sent loses all but dot 1 (`braille_text`).
- Every jump is recorded as a paragraph `SKIP`, so the trail stays empty (`follow_jump`).
