# A Book Under the Fingers

A TCP server that keeps a small braille display stocked with checked lines around the reader's place. It translates books with a table of contractions that you supply, and wraps them to each display's width. A reader who often goes back gets more lines behind them. When they reconnect, on any display, they're at the same word.

## Running it
    stet build
    READERS=ann:a-long-secret-for-ann tmp/main --listen 127.0.0.1:9000 \
      --table sample/english.table --books sample/books

READERS lists `name:token` pairs, with commas between them. Places are saved in the folder `data`, or the one that `--data` names. The connection isn't encrypted, so use a tunnel on a network that you don't trust.

To play the display, in another bash:

    exec 3<> /dev/tcp/127.0.0.1/9000
    printf '%s\n' 'HELLO a-long-secret-for-ann' 'OPEN alice 20 2' 'GOT 1 1 8c9c57f2' \
      'READ 1 1 3' 'OPEN alice 40 2' >&3
    timeout 1 cat <&3

That confirms line 1, marks the word "get" on it, and changes to 40 cells, where the place is still word 4:

    WELCOME ann
    OPENED 1 27 new
    AT 1 0 2 0.0 saved
    LINE 1 0 0.0 3.0 word ⠀⠀⠠⠁⠇⠊⠉⠑⠀⠺⠁⠎⠀⠃⠑⠛⠔⠝⠬ 1dc58032
    LINE 1 1 3.0 8.0 word ⠞⠕⠀⠛⠑⠞⠀⠧⠀⠞⠊⠗⠫⠀⠷ 8c9c57f2
    DROP 1 0
    AT 1 1 3 4.0 saved
    OPENED 2 13 resumed
    AT 2 0 23 4.0 saved
    …

## Books and the table
Each NAME.txt in the folder is a book, in UTF-8, with a blank line between paragraphs. They're read at startup, which takes about a second for each 10 MB, and three times their size in memory.

A row of the table is a usage, some lower-case print and its dots, as in `later ness 56-234`. A line that begins with # is a comment. The usage says where in a word the row applies: `anywhere`, `word` (the whole word), `start`, `middle`, `end` or `later` (anywhere but the start). The longest row that applies is used. Four more rows are required, which are `indicator capital`, `number`, `letter` and `unknown`, each with its dots. The sample has only the commonest signs of Unified English Braille.

## The protocol
Each message is a line of UTF-8, with spaces between its fields. Lines, columns, words and cells are counted from 0. A *place* is a word of the book and a cell of that word, as in `4.0`. A *view* is one opening of a book, and its line numbers mean nothing in another.

| The display sends | To |
|-|-|
| `HELLO token` | Sign in, first of all. The answer is `WELCOME name`. |
| `OPEN book width slots [place]` | Open a book, or change width. It has 1 to 255 cells, and room for 2 to 1,000 lines. With no place, the book opens where the reader was. The answer is `OPENED` or `REFUSED`. |
| `READ view line [column]` | Say that the reader has moved to a line, or wants to. The column marks the cell under their finger. The answer is `AT` or `GAP`. |
| `GOT view line check` | Confirm a line whose check is right. |
| `AGAIN view line` | Ask for a line that it has no good copy of. |
| `DROPPED view line`, `KEPT view line` | Answer a `DROP`. |
| `PING` | Get a `PONG`. Ten minutes of silence end the connection. |

| The server sends | Which means |
|-|-|
| `OPENED view lines status` | Discard the old view. The status is `new`, `resumed` or `changed`, which warns that the book's text isn't what it was, so the place may be another word. |
| `REFUSED reason` | Keep the old view. The reason is `book`, `width`, `slots`, `place`, `busy` or `narrow`, when a sign wouldn't fit in a line. |
| `AT view line column place safety` | This is the reader's place. It's `saved`, or `unsaved` if the disk has failed. |
| `LINE view line from to ending cells check` | Store this line. Its `to` is the next line's `from`. It ends a `word`, a `paragraph` or the `book`, or is a `split` word. The cells are Unicode braille. The check is the CRC-32, in hex, of all that comes before the last space. |
| `DROP view line` | Discard this line, unless it's the one being read. Its slot isn't used again until the display answers. |
| `GAP view line reason cells` | The line isn't there: it's before the `start`, after the `end`, or `waiting` to be confirmed, when `AT` will follow. Show these cells, unless the line has arrived meanwhile. |
| `STALE view` | That view isn't open, so the message was ignored. |
| `BYE reason` | The connection is over: `bad`, `denied`, `busy`, `idle`, `stopping`, or `replaced` by the reader's newer display. |

A display has three duties of its own:
- It moves at once to a line that it holds, and sends `READ`. For any other, it sends `READ` and shows a row of ⠿, and never a blank one, until it has confirmed that line. Until then, the line being read is still the old one.
- It shows that row too if the reader runs out of lines while it's disconnected.
- When it reconnects, if the reader has made a move that no `AT` has called `saved`, it passes their place to `OPEN`. That's their line's `from`, or the cell under their finger, which it finds by counting on from there. The move may have been made while it was disconnected, or lost with the connection.

## What's proved
These hold for every book, width and order of messages, of calls that return.
- **Lines join up.** Each cell of the translated book is in exactly one line, in order, with one blank between words. A line fits the display, and says that a paragraph or the book has ended exactly when it has.
- **No line ends inside a sign** of the translated book. A width is refused as narrow only if some sign is longer than the width less three.
- **A gap is signaled.** Asking for a line gives that line if it's confirmed, and otherwise the right kind of gap. Only the right check confirms a line, and within a view the place moves only to a confirmed line.
- **The line being read keeps its slot,** and the server never asks to drop it. It never counts more slots as taken than the display has, and each line that it sends has one.
- **A bookmark opens at the same cell** at any width, if the book and the table are the same.
- **Saving a place** changes no other reader's or book's, and is refused unless it comes from the reader's latest sign-in.

The rest is only tested. That includes reading the table, translating (and so that every word is there, and where each sign ends), filling lines with as many words as fit, choosing the lines ahead and behind, the protocol's text, and the code that connects the proved parts to the socket and the store. It also includes tokens, that a place called `saved` survives a crash, and that a display which follows the protocol ends up full and never overflows, however messages cross. No real display has been tried.
