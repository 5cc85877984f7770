test "a path can't lead out of its folder, or have two spellings" {
  bad = each(
    "",
    "/a",
    "a/",
    "a//b",
    "..",
    "../a",
    "a/../b",
    "./a",
    "..;x/a",
    "a;.;b",
    `..\a`,
    "C:a",
    "a.",
    "a /b",
    "a\nb",
    "a\u{9b}2J",
  )
  expect read(bad) is none
}

test "ordinary names are kept as they are" {
  good = each("a", ".profile", "Q3 report (final).docx", "docs/手册.pdf", "a..b/c", "Co.; Ltd;.md")
  expect read(good) == good
}

test "a character is refused just if it's a control character, a colon or a backslash" {
  for code in 0..0x2100 {
    char = Char.of(u32(code)) else panic("surrogates come later")
    is_refused = unicode.category(char) is :control or char is ':' | '\\'
    expect (code, read("a{char}b") is none) == (code, is_refused)
  }
}

// So a path that's spelled without spaces has none, and one with marks is still composed.
test "composing makes no space, and joins nothing to a space or a mark" {
  for code in 0x21..=0x10ffff {
    char = Char.of(u32(code)) else continue
    alone = unicode.nfc("{char}")
    expect not alone.has(' ')
    expect unicode.nfc(" {char}_{char}-{char}") == " {alone}_{alone}-{alone}"
  }
}

test "sizes are limited" {
  expect read("a".repeat(255)) is not none and read("a".repeat(256)) is none
  expect read("a/".repeat(31) + "a") is not none and read("a/".repeat(32) + "a") is none
  folders = "{"a".repeat(203)}/".repeat(5)
  expect read(folders + "abcd") is not none and read(folders + "abcde") is none
}

expect read("re\u{301}sume\u{301}") == "résumé"
expect split("a/b/c.txt") == ("a/b/", "c.txt") and split("c.txt") == ("", "c.txt")
expect split_extension("a.tar.gz") == ("a.tar", ".gz")

expect split_extension(".profile") == (".profile", "")
  and split_extension("README") == ("README", "")

expect key("Docs/ÜBER.md") == key("docs/über.MD") and key("über") != key("uber")
expect parents("a/b/c") == ["a/b", "a"] and parents("a").is_empty()
