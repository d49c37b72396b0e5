// Puts a new site in place of the old one. This is the only module that writes files.
import error
import file_trees
import io
import system

// Lists the files that the program wrote, so that the next build knows that it may replace them.
const manifest_name = ".tax-receipts-files"

// The site's folder holds a file that the program didn't write.
pub data Occupied { file: Text }

fn foreign_file_in(folder: Path) -> Text? {
  if not io.exists(folder) { return none }
  manifest = io.read_text("{folder}/{manifest_name}") catch io.Error { reason: :missing, .. } { "" }
  ours = Set.of(manifest.lines().map(name => Text(name)))
  io
    .walk(folder, _ => true)
    .first_where(entry => entry.stat.kind is not :folder and not ours.has(entry.name))?.name
}

// `fill` is given a function that adds a file, by its path in the site. The folder then holds all
// of those files, or else it's left as it was. Returns how many there are.
pub fn replace_site(
  folder: Path,
  fill: fn(fn(Str, Str) fails error.Error) fails error.Error,
) -> Int {
  claim before file_trees.save_tree_with(_, _, _) { foreign_file_in returned none }

  if foreign_file_in(folder) is some(file) { fail Occupied { file } }

  options = system.TreeOptions {
    max_total_bytes: system.no_limit,
    max_entries: system.no_limit,
    mode: 0o666,
    replace_target: true,
  }

  var names = List<Text>()
  file_trees.save_tree_with(folder, options, (edit tree) => {
    fill((name, contents) => {
      tree.add_file(name, add => add(contents))
      names.push(name)
    })

    tree.add_file(manifest_name, add => add("{manifest_name}\n{names.join("\n")}\n"))
  })

  names.size
}
