expect terms_of("A cab-man, Ann’s in 1865.") == "a cab man ann s in 1865 "
expect terms_of("snake_case x² ٤٢") == "snake case x ٤٢ "
expect terms_of("?! — \u{ad}") == ""
expect terms_of("won\u{ad}der\u{ad}ful") == "wonderful "

test "case doesn't count, in any script" {
  (one, other) = each(("STRASSE", "Straße"), ("ΟΔΌΣ", "οδός"), ("МИР", "мир"), ("ﬁn", "FIN"))
  expect terms_of(one) == terms_of(other)
}

test "an accent counts, however it's encoded" {
  expect terms_of(each("CAF\u{c9}", "cafe\u{301}", "cafe\u{ad}\u{301}")) == "caf\u{e9} "
  expect terms_of(each("ᾴ", "α\u{345}\u{301}", "ᾳ\u{301}")) == "άι "
}

test "a mark that has no joined form stays in its term" {
  expect terms_of(each("e\u{323}\u{301}ko", "\u{c9}\u{323}KO")) == "\u{1eb9}\u{301}ko "
  expect terms_of("किताब") == "किताब "
}

test "a mark that's on no letter, or can't be seen, separates terms" {
  expect terms_of(each("a-\u{301}b", "\u{301}a b", "a\u{fe0f}b", "a\u{200b}b")) == "a b "
}

test "a text has the same terms in either normal form, and with soft hyphens" (text: Text) {
  wanted = terms_of(text)
  expect terms_of(unicode.nfd(text)) == wanted and terms_of(unicode.nfc(text)) == wanted
  expect terms_of(text.char_list().map(char => "{char}\u{ad}").join("")) == wanted
}
