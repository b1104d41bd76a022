# Notes

## Open questions
- SPEC.md names no protocol, table format or display. This program defines a protocol and a table format of its own, so a real display needs a small driver.
- "Checked" is taken to mean that each line carries a checksum, and counts as held only once the display has confirmed it.
- SPEC.md doesn't say who may read. What someone reads is private, and a stranger could move their place, so each reader signs in with a token.

## Rules that must always hold
1. The lines that my display has confirmed join up, with no word missing or repeated.
2. If I ask for a line that isn't there, I'm told so. A gap never feels like the end of a paragraph.
3. A contraction is never split between two lines.
4. The line that I'm reading is never discarded to make room for another.
5. When I come back, even on a display of another width, I'm at the same word.
6. My display is never sent more lines than it has room for, or a line that's wider than it is.
7. Nobody else can move my place, and nor can a display that I've put down.
