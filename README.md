# A Book Under the Fingers

A TCP server that keeps a small braille display stocked with checked lines around the reader's place. SPEC.md has the brief.
