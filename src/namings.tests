// Generated names of releases, and a plain model of their order. The model compares what a name was
// made from, and never reads its text.

type Number = Int where 0 <= it <= 2
type Numbers = List<Number> where 1 <= it.size <= 3

// The early words are first, and each kind is in alphabetical order. `a1` is `a` straight before 1.
table Word | text: Str {
  a1       | "a1"
  alpha    | "alpha"
  b1       | "b1"
  beta     | "beta"
  dev      | "dev"
  ea       | "ea"
  m1       | "m1"
  nightly  | "nightly"
  pre      | "pre"
  preview  | "preview"
  rc       | "rc"
  snapshot | "snapshot"
  a        | "a"
  b        | "b"
  c1       | "c1"
  develop  | "develop"
  linux    | "linux"
  m        | "m"
}

type Part = word(Word) | number(Number)
type Parts = List<Part> where it.size <= 3

table Style | prefix: Str | before_word: Str | separator: Str | padding: Str | is_upper: Bool {
  plain     | ""          | "-"              | "-"            | ""           | false
  joined    | "v"         | ""               | "_"            | ""           | false
  dotted    | "rc."       | "."              | ".."           | "0"          | true
  foreign   | "Acme-"     | "+"              | "é"            | "00"         | true
}

pub type Naming { version: Numbers, parts: Parts, style: Style }

pub fn Naming.text(self) -> Text {
  var text = @style.prefix + @version.map(number => @spell(number)).join(".")
  for at, part in @parts {
    text.add(if at == 0 and part is :word(_) { @style.before_word } else { @style.separator })
    text.add(match part {
      :word(word) => if @style.is_upper { word.text.upper_ascii() } else { word.text }
      :number(number) => @spell(number)
    })
  }

  text
}

pub fn Naming.with_version_of(self, other: Naming) -> Naming {
  Naming { ..self, version: other.version }
}

// As text, these would be in another order, and the last is too large for an Int.
fn Naming.spell(self, number: Number) -> Text {
  @style.padding + ["0", "9", "10000000000000000000"][number]
}

pub fn Naming.is_older(self, other: Naming) -> Bool {
  for at in 0..3 {
    (mine, theirs) = (@version.get(at) else 0, other.version.get(at) else 0)
    if mine != theirs { return mine < theirs }
  }

  for at in 0..3 {
    (mine, theirs) = (rank(@parts.get(at)), rank(other.parts.get(at)))
    if mine != theirs { return mine < theirs }
  }

  @text() < other.text()
}

// `part` is none at the end of the name.
fn rank(part: Part?) -> Int {
  match part {
    some(:word(word)) if Int(word) <= Int(Word.snapshot) => Int(word)
    none => 100
    some(:word(word)) => 200 + Int(word)
    some(:number(number)) => 300 + number
  }
}
