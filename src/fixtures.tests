// Helpers that lay out installations on a test's disk, and find them again.
import io
import system
import unix { FileControl }
import ./inventories { Inventory }
import ./places { Place }
import ./releases
import ./skips { Skips }
import ./view { View }

pub fn at(path: Str) -> Place { places.route_of(path) }

// Each line is a path: "a/" makes a folder, "a -> b" a link, and "a" a file.
pub fn lay_out(lines: Str) {
  for line in lines.lines() {
    (path, target) = line.cut_text(" -> ")
    (folder, name) = folder_and_name(path)
    io.make_folders(folder, durable: false)
    if target is some(text) {
      point(path, text)
    } else if not name.is_empty() {
      io.save(system.any_path(path), "", durable: false)
    }
  }
}

// Makes or replaces a link.
pub fn point(path: Str, target: Str) {
  (parent, name) = folder_and_name(path)
  remove(path)
  folder = io.Folder.open_to_edit(parent)
  expect FileControl.any_link_in(target, folder.handle, name) is :done
}

fn folder_and_name(path: Str) -> (Path, Str) {
  (folder, some(name)) = path.cut_last('/') else return (".", path)
  (system.any_path("{folder}/"), name)
}

pub fn remove(path: Str) { io.remove(system.any_path(path), durable: false) }

// Where the disk itself says that a path leads, or none if it dangles or loops.
pub fn real_path(path: Str) -> Text? {
  io.real_path(system.any_path(path)) catch io.Error {
    reason: :missing | :not_folder | :invalid,
    ..,
  } {
    return none
  }
}

// The releases in /r, and the public links at or below the `starts`, which are separated by spaces.
pub fn inventory_of(edit view: View, starts: Str = "/pub", manifest: Str? = none) -> Inventory {
  installed = releases.find(edit view, at("/r"), [])
  start_places = starts.words().map(path => at(path))
  inventories.gather(edit view, installed, Skips {}, start_places, manifest.map(name => at(name)))
}
