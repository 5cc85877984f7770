test "a value is 1 to 100 bytes, with no control character, slash, backslash or colon" {
  for text in ["PO4411", "..", " ", "Español", "x".repeat(100), "é".repeat(50)] {
    expect read_value(text) == text
  }

  for text in [
    "",
    "x".repeat(101),
    "é".repeat(51),
    "2027/14",
    "a\\b",
    "C:",
    "a\n",
    "\u{7f}",
    "\u{85}",
  ] {
    expect read_value(text) is none
  }
}

test "a value's size counts once it's composed" {
  expect read_value("e\u{301}".repeat(50)) == "é".repeat(50)

  // This letter takes three bytes, and six in the composed form.
  expect read_value("\u{958}".repeat(17)) is none
}

test "a key is 1 to 20 letters from a to z" {
  expect DetailKey.of(each("a", "order", "z".repeat(20))) is not none
  for text in ["", "Order", "z".repeat(21), "po2", "job_id", "é"] {
    expect DetailKey.of(text) is none
  }
}
