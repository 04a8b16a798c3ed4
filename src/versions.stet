// What a release's name says of its age. README.md gives the rule.
import system

const early_words: [Str] = [
  "alpha", "beta", "dev", "ea", "nightly", "pre", "preview", "rc", "snapshot",
]

const early_letters: [Str] = ["a", "b", "m"]  // These are only early straight before a digit.
const digits = ascii_set("0123456789")

// They're in order, so 2.0-rc1 is older than 2.0, which is older than 2.0-hotfix and 2.0-5.
type Kind = early_word | end | word | number

// Numbers are compared by their size and then as text, so that none is too large.
data Part { kind: Int, size: Int = 0, text: List<u8> = [] }

Part is Ordered

const end_of_name = Part { kind: Int(Kind.end) }

// An older release has a smaller one.
pub type SortKey {
  has_digit: Bool,
  version: List<Part> = [],
  rest: List<Part>,
  bytes: List<u8> = [],
}

SortKey is Ordered

pub fn sort_key(name: Str) -> SortKey {
  bytes = system.raw_name_bytes(name)
  start = bytes.find_in(digits) else return SortKey { has_digit: false, rest: bare_words(bytes) }

  var end = bytes.skip(start, digits)
  while bytes.get(end) == '.' and is_digit_at(bytes, end + 1) { end = bytes.skip(end + 1, digits) }

  // An absent number counts as 0.
  var version = bytes[start..end].split('.').map(run => number(run))
  while version.last() == number("0") { _ = version.pop() }
  SortKey { has_digit: true, version, rest: parts(bytes[end..].lower_ascii()), bytes }
}

// Every number in the name, without its leading zeros.
pub fn numbers_in(name: Str) -> List<List<u8>> {
  runs_in(name).filter(run => run[0].is_digit()).map(run => number(run).text)
}

fn parts(text: [u8]) -> List<Part> {
  var found = List<Part>(), at = 0
  for run in runs_in(text) {
    at += run.size
    if run[0].is_digit() {
      found.push(number(run))
    } else if run[0].is_letter() {
      is_early = early_words.any(word => word.bytes == run)
        or (early_letters.any(letter => letter.bytes == run) and is_digit_at(text, at))
      found.push(Part { kind: Int(if is_early { Kind.early_word } else { Kind.word }), text: run })
    }
  }

  found + [end_of_name]
}

// In a name with no digit, case matters, and any word comes before the end.
fn bare_words(name: [u8]) -> List<Part> {
  words = runs_in(name).filter(run => run[0].is_letter())
  words.map(word => Part { kind: Int(Kind.early_word), text: word }) + [end_of_name]
}

fn number(run: [u8]) -> Part {
  text = run[run.skip(0, "0")..]
  Part { kind: Int(Kind.number), size: text.size, text }
}

// The runs of digits, of ASCII letters, and of all else.
fn runs_in(text: [u8]) -> List<[u8]> { text.chunks_by(byte => (byte.is_digit(), byte.is_letter())) }

fn is_digit_at(text: [u8], at: Int) -> Bool { text.get(at) is some(byte) and byte.is_digit() }
