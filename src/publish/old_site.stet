// Looks through the site's folder, for what stops a build and for what the new site has to keep.
part of publish

// Whether something may be in the site's folder though the program didn't write it. The manifest is
// hidden too, but it's written anew, so a file with its name has to be the program's own.
fn is_tolerated(name: Str) -> Bool { hidden.is_hidden(name) and name != manifest_name }

// A hidden thing may be a repository or a web server's settings, so only litter is let go.
fn is_kept(entry: io.WalkEntry) -> Bool {
  is_tolerated(entry.name) and not (entry.stat.kind is :file and hidden.is_litter(entry.name))
}

// The program only writes plain files, so a link is someone else's even if it has a page's name.
fn first_foreign(entries: [io.WalkEntry], manifest: Str) -> Text? {
  claim (result is none) == every entry in entries {
    entry.stat.kind is :folder
      or (entry.stat.kind is :file and manifest.lines().has(entry.name))
      or is_tolerated(entry.name)
  }

  ours = Set.of(manifest.lines().map(name => Text(name)))
  for entry in entries {
    is_ours = entry.stat.kind is :file and ours.has(entry.name)
    if entry.stat.kind is not :folder and not is_ours and not is_tolerated(entry.name) {
      return entry.name
    }
  }

  none
}

fn foreign_file_in(folder: Path) -> Text? {
  // Nothing that the walk finds is passed over.
  claim if succeeds and result is none {
    io.exists(folder) returned false or any io.walk(walked, _, _) returned entries {
      walked == folder and any first_foreign(checked, _) returned none { checked == entries }
    }
  }

  if not io.exists(folder) { return none }
  manifest = io.read_text("{folder}/{manifest_name}") catch io.Error { reason: :missing, .. } { "" }
  first_foreign(io.walk(folder, below => not is_tolerated(below)), manifest)
}

// What's kept, and the folders that it's in.
fn to_carry_over(entries: [io.WalkEntry]) -> List<io.WalkEntry> {
  // Of what's hidden, a build only lets go of its own list and of plain files that are litter.
  claim every entry in entries {
    result.has(entry)
      or not hidden.is_hidden(entry.name)
      or entry.name == manifest_name
      or (entry.stat.kind is :file and hidden.is_litter(entry.name))
  }

  // No page of the old site gets into the new one.
  claim every entry in result { entry.stat.kind is :folder or hidden.is_hidden(entry.name) }

  needed = Set.of(entries.filter(is_kept).flat_map(entry => folders_above(entry.name)))
  entries.filter(entry => is_kept(entry) or (entry.stat.kind is :folder and needed.has(entry.name)))
}

// Returns what the new site has to take over from the old, or fails if a folder is Locked.
fn to_carry_over_unless_locked(folder: Path) -> List<io.WalkEntry> {
  // Nothing that the walk finds is passed over.
  claim if succeeds {
    io.exists(folder) returned false or any io.walk(walked, _, _) returned entries {
      walked == folder
        and any to_carry_over(found) returned picked { found == entries and picked == result }
    }
  }

  if not io.exists(folder) { return [] }
  entries = io.walk(folder, _ => true)
  kept = to_carry_over(entries)
  if first_folder_to_lose_its_mode(kept) is some(name) { fail Locked { folder: name } }
  if first_unremovable_folder(entries) is some(name) { fail Locked { folder: name } }
  kept
}

// The save lets the owner read, write and enter every folder, whatever mode it's given.
fn first_folder_to_lose_its_mode(kept: [io.WalkEntry]) -> Text? {
  for entry in kept {
    if entry.stat.kind is :folder and metadata_of(entry).mode & 0o700 != 0o700 { return entry.name }
  }

  none
}

// If the save can't empty one of the old site's folders, it leaves that beside the new site without
// a word.
fn first_unremovable_folder(entries: [io.WalkEntry]) -> Text? {
  for entry in entries {
    if entry.stat.kind is :folder
        and FileInfo.check_access(entry.path, :write) is :failed(:denied) {
      return entry.name
    }
  }

  none
}

fn metadata_of(entry: io.WalkEntry) -> Metadata {
  file_details.metadata(entry.path, follow: false) else fail io.error(entry.path, :missing)
}

// A folder's own time doesn't count, since litter changes it.
fn versions(entries: [io.WalkEntry]) -> Map<Text, io.Stat?> {
  Map.of(entries, entry => (entry.name, if entry.stat.kind is :folder { none } else { entry.stat }))
}

fn first_changed(before: [io.WalkEntry], after: [io.WalkEntry]) -> Text? {
  (was, now) = (versions(before), versions(after))
  (before + after).first_where(entry => was.get(entry.name) != now.get(entry.name))?.name
}
