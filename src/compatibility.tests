test "a row allows what its cells list, in the components that its columns cover" {
  parsed = parse("# From the vendor\r\nbin\tshare/man/\n\n1.9,2.0  *  # Any manual will do.\n")
  [row] = parsed.rows else panic("expected one row")
  expect row.line_number == 4
  expect row.allows(["bin"], each("1.9", "2.0"))
  expect not row.allows(["bin"], "2")
  expect row.allows(["share", "man", "man1"], "0.1")
  expect not row.allows(["share"], "2.0")
  expect not row.allows(["share", "manual"], "2.0")
}

test "a mistake is reported with its line" {
  expect parse(each("bin bin", "share share/doc", "share/doc share")) fails TableError {
    line_number: 1,
    mistake: :overlapping_columns,
  }

  expect parse("/bin") fails TableError { line_number: 1, mistake: :bad_column }
  expect parse(each("bin lib\n\n1", "bin lib\n\n1 2 3")) fails TableError {
    line_number: 3,
    mistake: :wrong_width,
  }

  expect parse(each("bin lib\n1, 2", "bin\n1,*")) fails TableError {
    line_number: 2,
    mistake: :bad_cell,
  }
}

test "only a lone * stands for any release" {
  [row] =
    parse("bin\n{each("2.*", "*.0", "2.0-rc1,2.0.1,12.0")}").rows else panic("expected one row")
  expect not row.allows(["bin"], "2.0")
}

test "a column means the same folder however it's spelled" {
  word =
    "{each("", "./", "././/")}share{each("/", "//", "/./")}man{each("", "/", "//", "/.", "/./")}"
  expect parse(word).columns == [places.route_of("share/man")]
}

test "a column for the top of a release covers just that, however it's spelled" {
  parsed = parse("{each(".", "./", "./.")} {each("bin", "./bin")}")
  expect parsed.covers(["."]) and parsed.covers(["bin"]) and not parsed.covers(["lib"])
}
