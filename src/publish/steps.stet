// Describes the new site to the save, which asks for one folder, file or link at a time.
part of publish

// Makes the program's own files, a part at a time. `unsaved` has those that the save has yet to ask
// for, each after any new folders above it, which have no contents.
type Pages {
  parts_made: Size = 0,
  names: List<Text> = [],
  folders: Set<Text> = Set(),
  unsaved: Deque<(Text, List<u8>?)> = Deque(),
}

// Returns none once every part has been saved.
fn Pages.next_step<Part>(
  edit self,
  parts: [Part],
  fill: fn(Part, fn(Str, Str)),
  edit contents: List<u8>,
) -> UnpackStep? {
  while @unsaved.is_empty() and @parts_made < parts.size {
    fill(parts[@parts_made], (name, text) => @add(name, text))
    @parts_made += 1
  }

  (name, bytes) = try @unsaved.pop_front()
  contents.extend(bytes else return :folder(name, EntryMetadata {}))
  :file(name, EntryMetadata {})
}

fn Pages.add(edit self, name: Str, contents: Str) {
  for above in folders_above(name) {
    if @folders.add(above) { @unsaved.push_back((above, none)) }
  }

  @unsaved.push_back((name, copy contents.bytes))
  @names.push(name)
}

fn Pages.manifest_step(self, edit contents: List<u8>) -> UnpackStep {
  contents.extend("{manifest_name}\n{@names.join("\n")}\n")
  :file(manifest_name, EntryMetadata {})
}

// Whether a step would make a folder that the pages are already in.
fn Pages.is_repeated_by(self, step: UnpackStep) -> Bool {
  step is :folder(name, _) and @folders.has(name)
}

// Copies `entries` from the old site. `reader` has the rest of the current file.
type Copier { entries: List<io.WalkEntry>, started: Size = 0, reader: io.Reader? = none }

fn Copier.next_step(edit self, edit contents: List<u8>) -> UnpackStep? {
  // It passes over no entry, and doesn't end early.
  claim @entries == old @entries
  claim if succeeds {
    match result {
      none => old @started >= @entries.size
      some(:bytes) => @started == old @started
      some(:folder(name, _) | :file(name, _) | :link(name, _, _)) =>
        @started == old @started + 1 and name == @entries[old @started].name
      else => false
    }
  }

  if edit @reader is some(reader) and reader.next() is some(chunk) {
    contents.extend(chunk)
    return :bytes
  }

  @reader = none
  entry = try @entries.get(@started)
  @started += 1
  found = metadata_of(entry)
  metadata = EntryMetadata { mode: found.mode & 0o1777, modified: found.modified.seconds }
  match found.kind {
    :folder => :folder(entry.name, metadata)
    :link => {
      target = system.decode_file_name(file_details.link_target(entry.path))
      :link(entry.name, target, metadata)
    }
    :file => {
      @reader = file_details.open_regular_file(entry.path).into_reader()
      :file(entry.name, metadata)
    }
    :pipe | :socket | :char_device | :block_device | :unknown => fail Occupied { file: entry.name }
  }
}
