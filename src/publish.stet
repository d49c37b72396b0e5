// Puts a new site in place of the old one. This is the only module that writes files.
import error
import file_trees
import io
import queue
import system { EntryMetadata, UnpackStep }
import tasks
import ./hidden

// Lists the files that the program wrote, so that the next build knows that it may replace them.
const manifest_name = ".tax-receipts-files"

// The site's folder holds a file that the program didn't write.
pub data Occupied { file: Text }

fn is_litter(entry: io.WalkEntry) -> Bool {
  entry.stat.kind is :file and hidden.is_litter(entry.name)
}

// The program only writes plain files, so a link is someone else's even if it has a page's name.
fn first_foreign(entries: [io.WalkEntry], manifest: Str) -> Text? {
  claim (result is none) == every entry in entries {
    entry.stat.kind is :folder
      or (entry.stat.kind is :file and manifest.lines().has(entry.name))
      or is_litter(entry)
  }

  ours = Set.of(manifest.lines().map(name => Text(name)))
  for entry in entries {
    is_ours = entry.stat.kind is :file and ours.has(entry.name)
    if entry.stat.kind is not :folder and not is_ours and not is_litter(entry) { return entry.name }
  }

  none
}

fn foreign_file_in(folder: Path) -> Text? {
  // Nothing that the walk finds is passed over.
  claim if succeeds and result is none {
    io.exists(folder) returned false or any io.walk(walked, _, _) returned entries {
      walked == folder and any first_foreign(checked, _) returned none { checked == entries }
    }
  }

  if not io.exists(folder) { return none }
  manifest = io.read_text("{folder}/{manifest_name}") catch io.Error { reason: :missing, .. } { "" }
  first_foreign(io.walk(folder, _ => true), manifest)
}

// For a/b/c.html, these are a and a/b.
fn folders_above(name: Str) -> List<Text> {
  var folders = List<Text>()
  for at, byte in name.bytes {
    if byte == '/' { folders.push(name[..at]) }
  }

  folders
}

// Replaces `folder`, in one swap, with the tree that `describe` puts a step at a time. A folder has
// to be put before what's in it, and only the first time counts.
//
// The save that can restore links and modes asks for each step, so it runs as a task of its own,
// and a large site never has to be in memory.
fn swap_in_tree(
  folder: Path,
  describe: fn(fn(UnpackStep, [u8]) fails error.Error) fails error.Error | io.Error | Occupied,
) {
  options = system.TreeOptions {
    max_total_bytes: system.no_limit,
    max_entries: system.no_limit,
    mode: 0o666,
    replace_target: true,
  }

  preserve = file_trees.Preserve { times: true, modes: true }
  var folders = Set<Text>()
  _ = queue.Queue<(UnpackStep, List<u8>)>.new(1).with_handle(
    steps => tasks.all(
      () => {
        describe((step, bytes) => {
          if step is :folder(name, _) and not folders.add(name) { return }
          if not queue.put(steps, (step, copy bytes)) { fail interrupted() }
        })

        if not queue.put(steps, (:done, [])) { fail interrupted() }
      },
      () => file_trees.save_tree_preserving(folder, options, preserve, none, (_, edit contents) => {
        :ok((step, bytes)) = queue.pop(steps) else fail interrupted()
        contents.extend(bytes)
        step
      }),
    )
  )
}

fn interrupted() -> error.Error { error.other("it was interrupted") }

// `fill` is given a function that adds a file, by its path in the site. The folder then holds all
// of those files, or else it's left as it was. Returns how many there are.
pub fn replace_site(
  folder: Path,
  fill: fn(fn(Str, Str) fails error.Error) fails error.Error,
) -> Int {
  claim before file_trees.save_tree_preserving(target) { foreign_file_in(target) returned none }
  claim never uses files except [files.read, file_trees.save_tree_preserving]

  if foreign_file_in(folder) is some(file) { fail Occupied { file } }

  var names = List<Text>()
  swap_in_tree(folder, put => {
    fill((name, contents) => {
      for above in folders_above(name) { put(:folder(above, EntryMetadata {}), []) }
      put(:file(name, EntryMetadata {}), contents)
      names.push(name)
    })

    put(:file(manifest_name, EntryMetadata {}), "{manifest_name}\n{names.join("\n")}\n")

    // A large site takes a while to write, and the old folder is about to go with all that's in it.
    if foreign_file_in(folder) is some(file) { fail Occupied { file } }
  })

  names.size
}
