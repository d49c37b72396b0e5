// Puts a new site in place of the old one. This is the only module that writes files.
import error
import file_details
import file_trees
import io
import queue
import system { EntryMetadata, UnpackStep }
import tasks
import ./hidden

// Lists the files that the program wrote, so that the next build knows that it may replace them.
const manifest_name = ".tax-receipts-files"

// The site's folder holds a file that the program didn't write.
pub data Occupied { file: Text }

// A hidden thing was saved, added or removed after it had been found, so the copy is out of date.
pub data Changed { file: Text }

// The manifest is written anew, so a file with its name has to be the program's own, as a page
// does.
fn is_hidden(name: Str) -> Bool { hidden.is_hidden(name) and name != manifest_name }

// A hidden thing may be a repository or a web server's settings, so only litter is let go.
fn is_kept(entry: io.WalkEntry) -> Bool {
  is_hidden(entry.name) and not (entry.stat.kind is :file and hidden.is_litter(entry.name))
}

// The program only writes plain files, so a link is someone else's even if it has a page's name.
fn first_foreign(entries: [io.WalkEntry], manifest: Str) -> Text? {
  claim (result is none) == every entry in entries {
    entry.stat.kind is :folder
      or (entry.stat.kind is :file and manifest.lines().has(entry.name))
      or is_hidden(entry.name)
  }

  ours = Set.of(manifest.lines().map(name => Text(name)))
  for entry in entries {
    is_ours = entry.stat.kind is :file and ours.has(entry.name)
    if entry.stat.kind is not :folder and not is_ours and not is_hidden(entry.name) {
      return entry.name
    }
  }

  none
}

fn foreign_file_in(folder: Path) -> Text? {
  // Nothing that the walk finds is passed over.
  claim if succeeds and result is none {
    io.exists(folder) returned false or any io.walk(walked, _, _) returned entries {
      walked == folder and any first_foreign(checked, _) returned none { checked == entries }
    }
  }

  if not io.exists(folder) { return none }
  manifest = io.read_text("{folder}/{manifest_name}") catch io.Error { reason: :missing, .. } { "" }
  first_foreign(io.walk(folder, below => not is_hidden(below)), manifest)
}

// For a/b/c.html, these are a and a/b.
fn folders_above(name: Str) -> List<Text> {
  var folders = List<Text>()
  for at, byte in name.bytes {
    if byte == '/' { folders.push(name[..at]) }
  }

  folders
}

// What's kept, and the folders that it's in.
fn to_carry_over(entries: [io.WalkEntry]) -> List<io.WalkEntry> {
  // Of what's hidden, a build only lets go of its own list and of plain files that are litter.
  claim every entry in entries {
    result.has(entry)
      or not hidden.is_hidden(entry.name)
      or entry.name == manifest_name
      or (entry.stat.kind is :file and hidden.is_litter(entry.name))
  }

  // No page of the old site gets into the new one.
  claim every entry in result { entry.stat.kind is :folder or hidden.is_hidden(entry.name) }

  needed = Set.of(entries.filter(is_kept).flat_map(entry => folders_above(entry.name)))
  entries.filter(entry => is_kept(entry) or (entry.stat.kind is :folder and needed.has(entry.name)))
}

fn to_carry_over_from(folder: Path) -> List<io.WalkEntry> {
  // Nothing that the walk finds is passed over.
  claim if succeeds {
    io.exists(folder) returned false or any io.walk(walked, _, _) returned entries {
      walked == folder
        and any to_carry_over(found) returned picked { found == entries and picked == result }
    }
  }

  if io.exists(folder) { to_carry_over(io.walk(folder, _ => true)) } else { [] }
}

fn carry_over(entry: io.WalkEntry, put: fn(UnpackStep, [u8]) fails error.Error) {
  found = file_details.metadata(entry.path, follow: false) else fail io.error(entry.path, :missing)
  metadata = EntryMetadata { mode: found.mode & 0o1777, modified: found.modified.seconds }
  match found.kind {
    :folder => put(:folder(entry.name, metadata), [])
    :link => {
      target = system.decode_file_name(file_details.link_target(entry.path))
      put(:link(entry.name, target, metadata), [])
    }
    :file => {
      put(:file(entry.name, metadata), [])
      file_details.open_regular_file(entry.path).read_with(chunk => put(:bytes, chunk))
    }
    :pipe | :socket | :char_device | :block_device | :unknown => fail Occupied { file: entry.name }
  }
}

// A folder's own time doesn't count, since litter changes it.
fn versions(entries: [io.WalkEntry]) -> Map<Text, io.Stat?> {
  Map.of(entries, entry => (entry.name, if entry.stat.kind is :folder { none } else { entry.stat }))
}

fn first_changed(before: [io.WalkEntry], after: [io.WalkEntry]) -> Text? {
  (was, now) = (versions(before), versions(after))
  (before + after).first_where(entry => was.get(entry.name) != now.get(entry.name))?.name
}

fn keep_hidden(folder: Path, put: fn(UnpackStep, [u8]) fails error.Error) {
  // Each thing that was picked to be kept is copied.
  claim if succeeds {
    any to_carry_over_from(from) returned carried {
      from == folder and every entry in carried { carry_over(entry) returned _ }
    }
  }

  carried = to_carry_over_from(folder)
  for at, entry in carried {
    invariant every earlier in 0..at { carry_over(carried[earlier]) returned _ }

    carry_over(entry, put)
  }

  if first_changed(carried, to_carry_over_from(folder)) is some(file) { fail Changed { file } }
}

// Replaces `folder`, in one swap, with the tree that `describe` puts a step at a time. A folder has
// to be put before what's in it, and only the first time counts.
//
// The save that can restore links and modes asks for each step, so it runs as a task of its own,
// and a large site never has to be in memory.
fn swap_in_tree(
  folder: Path,
  describe: fn(
    fn(UnpackStep, [u8]) fails error.Error,
  ) fails error.Error | io.Error | Occupied | Changed,
) {
  // Whatever the old folder could hold has to fit, and a link is put back as it was, unfollowed.
  options = system.TreeOptions {
    max_total_bytes: system.no_limit,
    max_entries: system.no_limit,
    max_name_bytes: system.no_limit,
    max_depth: system.no_limit,
    allow_control_chars: true,
    allow_executable: true,
    special_files: :inside_links_or_reject,
    mode: 0o666,
    replace_target: true,
  }.any_links()

  preserve = file_trees.Preserve { times: true, modes: true }
  var folders = Set<Text>()
  _ = queue.Queue<(UnpackStep, List<u8>)>.new(1).with_handle(
    steps => tasks.all(
      () => {
        describe((step, bytes) => {
          if step is :folder(name, _) and not folders.add(name) { return }
          if not queue.put(steps, (step, copy bytes)) { fail interrupted() }
        })

        if not queue.put(steps, (:done, [])) { fail interrupted() }
      },
      () => file_trees.save_tree_preserving(folder, options, preserve, none, (_, edit contents) => {
        :ok((step, bytes)) = queue.pop(steps) else fail interrupted()
        contents.extend(bytes)
        step
      }),
    )
  )
}

fn interrupted() -> error.Error { error.other("it was interrupted") }

// `fill` is given a function that adds a file, by its path in the site. The folder then holds all
// of those files and its hidden things, or else it's left as it was. Returns how many were added.
pub fn replace_site(
  folder: Path,
  fill: fn(fn(Str, Str) fails error.Error) fails error.Error,
) -> Int {
  claim before file_trees.save_tree_preserving(target) { foreign_file_in(target) returned none }
  claim never uses files except [files.read, file_trees.save_tree_preserving]
  claim if succeeds { keep_hidden(folder) returned _ }

  if foreign_file_in(folder) is some(file) { fail Occupied { file } }

  var names = List<Text>()
  swap_in_tree(folder, put => {
    fill((name, contents) => {
      for above in folders_above(name) { put(:folder(above, EntryMetadata {}), []) }
      put(:file(name, EntryMetadata {}), contents)
      names.push(name)
    })

    put(:file(manifest_name, EntryMetadata {}), "{manifest_name}\n{names.join("\n")}\n")
    keep_hidden(folder, put)

    // A large site takes a while to write, and the old folder is about to go with all that's in it.
    if foreign_file_in(folder) is some(file) { fail Occupied { file } }
  })

  names.size
}
