// Puts a new site in place of the old one. This is the only module that writes files.
import error
import file_details
import file_trees
import io
import system { EntryMetadata, UnpackStep }
import unix { FileInfo, Metadata }
import ./hidden

// Lists the files that the program wrote, so that the next build knows that it may replace them.
const manifest_name = ".tax-receipts-files"

// The site's folder holds a file that the program didn't write.
pub data Occupied { file: Text }

// A hidden thing was saved, added or removed after it had been found, so the copy is out of date.
pub data Changed { file: Text }

// A folder in the site denies its owner reading, writing or entering.
pub data Locked { folder: Text }

// The manifest is written anew, so a file with its name has to be the program's own, as a page
// does.
fn is_hidden(name: Str) -> Bool { hidden.is_hidden(name) and name != manifest_name }

// A hidden thing may be a repository or a web server's settings, so only litter is let go.
fn is_kept(entry: io.WalkEntry) -> Bool {
  is_hidden(entry.name) and not (entry.stat.kind is :file and hidden.is_litter(entry.name))
}

// The program only writes plain files, so a link is someone else's even if it has a page's name.
fn first_foreign(entries: [io.WalkEntry], manifest: Str) -> Text? {
  claim (result is none) == every entry in entries {
    entry.stat.kind is :folder
      or (entry.stat.kind is :file and manifest.lines().has(entry.name))
      or is_hidden(entry.name)
  }

  ours = Set.of(manifest.lines().map(name => Text(name)))
  for entry in entries {
    is_ours = entry.stat.kind is :file and ours.has(entry.name)
    if entry.stat.kind is not :folder and not is_ours and not is_hidden(entry.name) {
      return entry.name
    }
  }

  none
}

fn foreign_file_in(folder: Path) -> Text? {
  // Nothing that the walk finds is passed over.
  claim if succeeds and result is none {
    io.exists(folder) returned false or any io.walk(walked, _, _) returned entries {
      walked == folder and any first_foreign(checked, _) returned none { checked == entries }
    }
  }

  if not io.exists(folder) { return none }
  manifest = io.read_text("{folder}/{manifest_name}") catch io.Error { reason: :missing, .. } { "" }
  first_foreign(io.walk(folder, below => not is_hidden(below)), manifest)
}

// For a/b/c.html, these are a and a/b.
fn folders_above(name: Str) -> List<Text> {
  var folders = List<Text>()
  for at, byte in name.bytes {
    if byte == '/' { folders.push(name[..at]) }
  }

  folders
}

// What's kept, and the folders that it's in.
fn to_carry_over(entries: [io.WalkEntry]) -> List<io.WalkEntry> {
  // Of what's hidden, a build only lets go of its own list and of plain files that are litter.
  claim every entry in entries {
    result.has(entry)
      or not hidden.is_hidden(entry.name)
      or entry.name == manifest_name
      or (entry.stat.kind is :file and hidden.is_litter(entry.name))
  }

  // No page of the old site gets into the new one.
  claim every entry in result { entry.stat.kind is :folder or hidden.is_hidden(entry.name) }

  needed = Set.of(entries.filter(is_kept).flat_map(entry => folders_above(entry.name)))
  entries.filter(entry => is_kept(entry) or (entry.stat.kind is :folder and needed.has(entry.name)))
}

fn to_carry_over_from(folder: Path) -> List<io.WalkEntry> {
  // Nothing that the walk finds is passed over.
  claim if succeeds {
    io.exists(folder) returned false or any io.walk(walked, _, _) returned entries {
      walked == folder
        and any to_carry_over(found) returned picked { found == entries and picked == result }
    }
  }

  if not io.exists(folder) { return [] }
  entries = io.walk(folder, _ => true)
  kept = to_carry_over(entries)
  if first_locked(entries, kept) is some(name) { fail Locked { folder: name } }
  kept
}

// The save lets the owner read, write and enter every folder, whatever mode it's given. And if it
// can't empty one of the old site's, it leaves that beside the new one without a word.
fn first_locked(entries: [io.WalkEntry], kept: [io.WalkEntry]) -> Text? {
  for entry in kept {
    if entry.stat.kind is :folder and metadata_of(entry).mode & 0o700 != 0o700 { return entry.name }
  }

  for entry in entries {
    if entry.stat.kind is :folder
        and FileInfo.check_access(entry.path, :write) is :failed(:denied) {
      return entry.name
    }
  }

  none
}

fn metadata_of(entry: io.WalkEntry) -> Metadata {
  file_details.metadata(entry.path, follow: false) else fail io.error(entry.path, :missing)
}

// A folder's own time doesn't count, since litter changes it.
fn versions(entries: [io.WalkEntry]) -> Map<Text, io.Stat?> {
  Map.of(entries, entry => (entry.name, if entry.stat.kind is :folder { none } else { entry.stat }))
}

fn first_changed(before: [io.WalkEntry], after: [io.WalkEntry]) -> Text? {
  (was, now) = (versions(before), versions(after))
  (before + after).first_where(entry => was.get(entry.name) != now.get(entry.name))?.name
}

// Describes `entries` to the save, a step at a time. `reader` has the rest of the current file.
type Copier { entries: List<io.WalkEntry>, started: Size = 0, reader: io.Reader? = none }

fn Copier.next_step(edit self, edit contents: List<u8>) -> UnpackStep? {
  // It passes over no entry, and doesn't end early.
  claim @entries == old @entries
  claim if succeeds {
    match result {
      none => old @started >= @entries.size
      some(:bytes) => @started == old @started
      some(:folder(name, _) | :file(name, _) | :link(name, _, _)) =>
        @started == old @started + 1 and name == @entries[old @started].name
      else => false
    }
  }

  if edit @reader is some(reader) and reader.next() is some(chunk) {
    contents.extend(chunk)
    return :bytes
  }

  @reader = none
  entry = try @entries.get(@started)
  @started += 1
  found = metadata_of(entry)
  metadata = EntryMetadata { mode: found.mode & 0o1777, modified: found.modified.seconds }
  match found.kind {
    :folder => :folder(entry.name, metadata)
    :link => {
      target = system.decode_file_name(file_details.link_target(entry.path))
      :link(entry.name, target, metadata)
    }
    :file => {
      @reader = file_details.open_regular_file(entry.path).into_reader()
      :file(entry.name, metadata)
    }
    :pipe | :socket | :char_device | :block_device | :unknown => fail Occupied { file: entry.name }
  }
}

// The program's own files. `unsaved` has those that the save has yet to ask for, each after any new
// folders above it, which have no contents.
type NewFiles {
  names: List<Text> = [],
  folders: Set<Text> = Set(),
  unsaved: Deque<(Text, List<u8>?)> = Deque(),
}

fn NewFiles.add(edit self, name: Str, contents: Str) {
  for above in folders_above(name) {
    if @folders.add(above) { @unsaved.push_back((above, none)) }
  }

  @unsaved.push_back((name, copy contents.bytes))
  @names.push(name)
}

// Whatever the old folder could hold has to fit, and a link is put back as it was, unfollowed.
fn tree_options() -> system.TreeOptions {
  system.TreeOptions {
    max_total_bytes: system.no_limit,
    max_entries: system.no_limit,
    max_name_bytes: system.no_limit,
    max_depth: system.no_limit,
    allow_control_chars: true,
    allow_executable: true,
    special_files: :inside_links_or_reject,
    mode: 0o666,
    replace_target: true,
  }.any_links()
}

// `fill` is given each part, and a function that adds a file by its path in the site. The folder
// then holds all of those files and its hidden things, or else it's left as it was. Returns how
// many were added.
pub fn replace_site<Part>(folder: Path, parts: [Part], fill: fn(Part, fn(Str, Str))) -> Int {
  claim before file_trees.save_tree_preserving(target) { foreign_file_in(target) returned none }
  claim never uses files except [files.read, file_trees.save_tree_preserving]

  if foreign_file_in(folder) is some(file) { fail Occupied { file } }

  var files = NewFiles {}, filled = 0, copier: Copier? = none
  preserve = file_trees.Preserve { times: true, modes: true }
  _ = file_trees.save_tree_preserving(
    folder,
    tree_options(),
    preserve,
    none,
    (_, edit contents) => {
      // The swap waits for the copy, and for one more look at the old folder.
      claim if succeeds and result is :done {
        Copier.next_step returned none
          and first_changed returned none
          and foreign_file_in returned none
      }

      while files.unsaved.is_empty() and filled < parts.size {
        fill(parts[filled], (name, text) => files.add(name, text))
        filled += 1
      }

      if files.unsaved.pop_front() is some((name, bytes)) {
        contents.extend(bytes else return :folder(name, EntryMetadata {}))
        return :file(name, EntryMetadata {})
      }

      // Hidden things are found last, so that one that's saved while the pages are written is kept.
      edit copying = copier else {
        copier = Copier { entries: to_carry_over_from(folder) }
        contents.extend("{manifest_name}\n{files.names.join("\n")}\n")
        return :file(manifest_name, EntryMetadata {})
      }

      if copying.next_step(edit contents) is some(step) {
        return if step is :folder(name, _) and files.folders.has(name) { :ignored } else { step }
      }

      // A large site takes a while to write, and the old folder is about to go with all that's in
      // it.
      if first_changed(copying.entries, to_carry_over_from(folder)) is some(file) {
        fail Changed { file }
      }

      if foreign_file_in(folder) is some(file) { fail Occupied { file } }
      :done
    },
  )

  files.names.size
}
