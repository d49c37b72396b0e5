// Puts a new site in place of the old one. This is the only module that writes files.
part publish/old_site, publish/steps

import error
import file_details
import file_trees
import io
import system { EntryMetadata, UnpackStep }
import unix { FileInfo, Metadata }
import ./hidden

// Lists the files that the program wrote, so that the next build knows that it may replace them.
const manifest_name = ".tax-receipts-files"

// The site's folder holds a file that the program didn't write.
pub data Occupied { file: Text }

// A hidden thing was saved, added or removed after it had been found, so the copy is out of date.
pub data Changed { file: Text }

// A folder's permissions are in the way. Either it's to be kept and denies its owner reading,
// writing or entering, which its copy wouldn't, or the builder may not write to it, so that the old
// site couldn't be removed.
pub data Locked { folder: Text }

// What the save is being given. Once the copy ends, `take_last_look` runs, and the sites are
// swapped.
type Stage = pages | manifest | copying(Copier)

// `fill` is given each part, and a function that adds a file by its path in the site. The folder
// then holds all of those files and its hidden things, or else it's left as it was. Returns how
// many were added.
pub fn replace_site<Part>(folder: Path, parts: [Part], fill: fn(Part, fn(Str, Str))) -> Int {
  claim before file_trees.save_tree_preserving(target) { foreign_file_in(target) returned none }
  claim never uses files except [files.read, file_trees.save_tree_preserving]

  if foreign_file_in(folder) is some(file) { fail Occupied { file } }

  var stage = Stage.pages, pages = Pages {}
  preserve = file_trees.Preserve { times: true, modes: true }
  _ = file_trees.save_tree_preserving(
    folder,
    tree_options(),
    preserve,
    none,
    (_, edit contents) => {
      // The swap waits for the copy, and for one more look at the old folder.
      claim if succeeds and result is :done {
        Copier.next_step returned none
          and first_changed returned none
          and foreign_file_in returned none
      }

      loop {
        match edit stage {
          :pages => {
            if pages.next_step(parts, fill, edit contents) is some(step) { return step }
            stage = :manifest
          }
          :manifest => {
            // Hidden things are found only now, to keep one that's saved while pages are written.
            stage = :copying(Copier { entries: to_carry_over_unless_locked(folder) })
            return pages.manifest_step(edit contents)
          }
          :copying(copier) => {
            if copier.next_step(edit contents) is some(step) {
              return if pages.is_repeated_by(step) { :ignored } else { step }
            }

            take_last_look(folder, copier.entries)
            return :done
          }
        }
      }
    },
  )

  pages.names.size
}

// A large site takes a while to write, and the old folder is about to go with all that's in it.
fn take_last_look(folder: Path, copied: [io.WalkEntry]) {
  if first_changed(copied, to_carry_over_unless_locked(folder)) is some(file) {
    fail Changed { file }
  }

  if foreign_file_in(folder) is some(file) { fail Occupied { file } }
}

// Whatever the old folder could hold has to fit, and a link is put back as it was, unfollowed.
fn tree_options() -> system.TreeOptions {
  system.TreeOptions {
    max_total_bytes: system.no_limit,
    max_entries: system.no_limit,
    max_name_bytes: system.no_limit,
    max_depth: system.no_limit,
    allow_control_chars: true,
    allow_executable: true,
    special_files: :inside_links_or_reject,
    mode: 0o666,
    replace_target: true,
  }.any_links()
}

// For a/b/c.html, these are a and a/b.
fn folders_above(name: Str) -> List<Text> {
  var folders = List<Text>()
  for at, byte in name.bytes {
    if byte == '/' { folders.push(name[..at]) }
  }

  folders
}
