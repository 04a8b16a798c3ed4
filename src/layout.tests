import ./fixtures { at }

test "a path is spelled as in a manifest, and a place like an operand" {
  text = "# My links\n\n./bin//a\tpub/a  # a program\r\nlib/* /usr/lib/\n. ../app\ndoc/ ./-"
  expect parse(text, at("/top")).lines == [
    Line { number: 3, path: at("bin/a"), place: at("/top/pub/a") },
    Line { number: 4, path: at("lib/*"), place: at("/usr/lib") },
    Line { number: 5, path: [], place: at("/top/../app") },
    Line { number: 6, path: at("doc"), place: at("/top/-") },
  ]
}

test "a malformed line is refused, with its number" {
  (line, mistake) = each(
    ("bin/a", Mistake.wrong_width),
    ("bin/a # pub/a", Mistake.wrong_width),
    ("bin/a pub/a pub/b", Mistake.wrong_width),
    ("/bin/a pub/a", Mistake.bad_path),
    ("../1.0/bin/a pub/a", Mistake.bad_path),
    ("bin/a pub/..", Mistake.bad_place),
    ("bin/a /", Mistake.bad_place),
    ("share/*/index pub", Mistake.stray_wildcard),
    ("*/a -", Mistake.stray_wildcard),
    ("bin/* pub/*", Mistake.stray_wildcard),
  )

  expect parse("bin/b pub/b\n\n{line}\n", []) fails LayoutError { line_number: 3, mistake }
}

test "a place is refused just if one of its names can't be made" {
  line = each("bin/a pub/NAME", "bin/* NAME/bin")
  expect parse(line.replace("NAME", "x".repeat(255)), []).lines.size == 1
  expect parse(line.replace("NAME", "x".repeat(256)), []) fails LayoutError {
    line_number: 1,
    mistake: :long_name,
  }
}

fn selects(pattern: Str, item: Str, text: Str = "") -> Bool {
  parse(text, []).selects(at(pattern), at(item))
}

// A star works as in a shell.
expect selects("lib/*.so*", each("lib/x.so", "lib/x.so.1", "lib/x.so.so"))
expect not selects("lib/*.so*", each("lib/x.a", "lib/.so", "lib/.x.so", "lib/deep/x.so", "x.so"))
expect selects(".*", ".keep") and not selects("*", ".keep")
expect not selects("a*a", "a")

// Nothing else is a wildcard.
expect selects("?*", "?x") and not selects("?*", "ax")
expect selects("[ab]*", "[ab]x") and not selects("[ab]*", "ax")
expect selects(`\*`, `\x`) and not selects(`\*`, "*")

// A line with - keeps out just what it matches.
expect not selects("bin/*", "bin/helper", each("./bin/helper -", "bin/h* -"))
expect selects("bin/*", "bin/helper", each("bin/help -", "sbin/* -", "bin -"))
