// The layout says which links each release calls for. A line has a path in a release, and a place:
//
//     share/tpl   public/tpl   # one link
//     lib/*.so*   public/lib   # a link in that folder to each match
//     lib/own.so  -            # no line with * matches this
import glob
import ./places { Route }
import ./view

// `place` begins at the root. If `path` is a pattern, it's the folder that gets the links.
pub data Line { number: Int, path: Route, place: Route }

pub type Layout {
  pub readonly lines: List<Line> = [],
  excluded_items: Set<Route> = Set(),
  excluded_patterns: List<Route> = [],
}

pub table Mistake | message: Str {
  wrong_width     | "a line needs a path in a release, and then a place or -"
  bad_path        | "a path has to stay inside a release, as share/doc does"
  bad_place       | "a place has to end in a name for the link"
  long_name       | "a place has a name that's longer than Linux allows"
  stray_wildcard  | "* can only be in the path's last name"
  nested          | "it gives a release a place below another of its places"
  unreached       | "the search for public links wouldn't reach its place"
}

pub data LayoutError { line_number: Int, mistake: Mistake }

// A relative place begins at `working_folder`.
pub fn parse(text: Str, working_folder: Route) -> Layout {
  var parsed = Layout {}
  for index, line in text.lines() {
    words = line.cut('#').0.words().list()
    if words.is_empty() { continue }

    line_number = index + 1
    parsed.add_line(line_number, words, working_folder) catch mistake {
      fail LayoutError { line_number, mistake }
    }
  }

  parsed
}

pub fn is_pattern(path: Route) -> Bool { path.last() is some(name) and name.has('*') }

// The folder that gets the line's links.
pub fn Line.folder(self) -> [Text] {
  if is_pattern(@path) { @place[..] } else { places.parent(@place) }
}

// The name of the link that the line gives to `item`.
pub fn Line.name_for(self, item: Route) -> Text {
  name = if is_pattern(@path) { item.last() } else { @place.last() }
  name else panic("a match and a place both end in a name")
}

// Whether a line with this pattern calls for a link to `item`, if a release has it.
pub fn Layout.selects(self, pattern: Route, item: Route) -> Bool {
  matches(pattern, item)
    and not @excluded_items.has(item)
    and not @excluded_patterns.any(excluded => matches(excluded, item))
}

fn matches(pattern: Route, item: Route) -> Bool {
  (some(wanted), some(name)) = (pattern.last(), item.last()) else return false
  if places.parent(pattern) != places.parent(item) { return false }
  if name.starts_with(".") and not wanted.starts_with(".") { return false }  // as in a shell
  glob.matches_wildcard(wanted.replace(`\`, `\\`).replace("?", `\?`), name)
}

fn Layout.add_line(edit self, number: Int, words: [Str], working_folder: Route) {
  [path_word, place_word] = words else fail Mistake.wrong_width
  path = places.without_dots(places.route_of(path_word))
  if path_word.starts_with("/") or path.has("..") { fail Mistake.bad_path }
  if place_word.has('*') or places.parent(path).any(name => name.has('*')) {
    fail Mistake.stray_wildcard
  }

  if place_word == "-" {
    if is_pattern(path) { @excluded_patterns.push(path) } else { @excluded_items.add(path) }
    return
  }

  route = places.without_dots(places.route_of(place_word))
  place = if place_word.starts_with("/") { route } else { working_folder + route }
  if not is_pattern(path) and place.last() is none | some("..") { fail Mistake.bad_place }
  if route.any(name => view.is_too_long(name)) { fail Mistake.long_name }
  @lines.push(Line { number, path, place })
}
