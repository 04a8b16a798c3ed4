// Spells names so that they're safe both to show in a terminal and to paste into a shell.
import printf
import shlex
import system
import ./places

// A name with control characters or bytes that aren't UTF-8 is written as $'…', with octal escapes.
pub fn word(name: Str) -> Text {
  if printf.replace_control_chars(name) == name { return shlex.quote(name) }

  var escaped = ""
  for byte in system.raw_name_bytes(name) {
    is_plain = byte is ' '..='~' and byte is not '\'' | '\\'
    escaped.add(if is_plain { "{Char(byte)}" } else { "\\{Int(byte).to_radix(8, 3)}" })
  }

  "$'{escaped}'"
}

pub fn path(place: [Text]) -> Text { word(places.absolute(place)) }

pub fn item(route: [Text]) -> Text {
  if route.is_empty() { "." } else { word(route.join("/")) }
}

test word {
  "bin/tool-1.0"                       => "bin/tool-1.0"
  "a $(b)"                             => "'a $(b)'"
  "it's\n"                             => `$'it\047s\012'`
  system.decode_file_name([0xff, '1']) => `$'\3771'`
}
