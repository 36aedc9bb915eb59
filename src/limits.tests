fn listing(entries: [(Str, Limit)], others: Limit = :unlimited) -> Limits {
  Limits { by_device: Map.of(entries, ((name, limit)) => (copy name.bytes, limit)), others }
}

test "a file lists devices, and `*` covers the rest" {
  expect parse("* 20000\nstudio unlimited\nmallory blocked\n")
    == listing([("studio", :unlimited), ("mallory", :blocked)], others: :rate(20_000))
  expect parse("a 1\nb 1000000000") == listing([("a", :rate(1)), ("b", :rate(1_000_000_000))])
  expect parse("") == listing([])
}

test "blank lines, comments and spacing are ignored" {
  file = concat(["# caf", [0xe9], "\n\n \t\r\n  # bo 5\n\tann \t 007 \r\n"])
  expect parse(file) == listing([("ann", :rate(7))])
}

test "any byte of a name may be escaped, and an escaped `*` is only a name" {
  expect parse("Zo%c3%AB%20B 5\n%2A blocked\naZ9._-@%00 6\n* 7")
    == listing([("Zoë B", :rate(5)), ("*", :blocked), ("aZ9._-@\u{0}", :rate(6))], others: :rate(7))
}

test "only letters, digits and ._-@ may be left unescaped" {
  plain = "abcdefghijklmnopqrstuvwxyzABCDEFGHIJKLMNOPQRSTUVWXYZ0123456789._-@"
  for byte in u8(0)..=255 {
    file = concat(["x", [byte], "y 5"])
    if plain.bytes.has(byte) {
      expect parse(file).by_device.has(file[..3])
    } else {
      expect parse(file) fails BadLine { number: 1, .. }
    }
  }
}

test "a name has at most 64 bytes, however they're written" {
  letter = each("n", "%6e")
  expect parse("{letter.repeat(64)} 5") == listing([("n".repeat(64), :rate(5))])
  expect parse("{letter.repeat(65)} 5") fails BadLine { number: 1, flaw: :bad_name }
}

test "the first bad line is named, counting those that are ignored" {
  flawed: List<(Flaw, List<Str>)> = [
    (:not_two_words, ["bo", "*", "bo 5 6", "bo 5 # slow"]),
    (:bad_limit, ["bo 0", "bo 1000000001", "bo 99999999999999999999", "bo +5", "bo -5"]),
    (:bad_limit, ["bo 1.5", "bo 1_000", "bo fast", "bo Blocked"]),
    (:bad_name, ["a%2 5", "a% 5", "a%zz 5", "a/b 5", "a* 5", "Zoë 5"]),
    (:repeated_name, ["ann 5", "%61nn 6", "* unlimited"]),
  ]

  for (expected, lines) in flawed {
    for line in lines {
      expect parse("# limits\nann 5\n\n* unlimited\n{line}\nworse") fails BadLine {
        number: 5,
        flaw,
      } and flaw == expected
    }
  }
}

expect escape_name("aZ9._-@ *%~\"ë") == "aZ9._-@%20%2A%25%7E%22%C3%AB"

test "a name from the log can be pasted into the file" (first: u8, rest: List<u8>) {
  name = concat([[first], rest.first_items(63)])
  expect parse("{escape_name(name)} blocked")
    == Limits { by_device: Map.of_pairs([(name, :blocked)]) }
}
