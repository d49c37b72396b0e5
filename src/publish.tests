import file_details
import system { FakeDisk }
import tasks
import unix

with Fs, Disk, FileInfo, FileControl = FakeDisk.new(), Process = unix.FakeProcess.new()

fn publish(names: [Text]) {
  _ = replace_site("site", names, (name, add) => add(name, "new"))
}

test "pages of the last build that are no longer needed are removed" {
  publish(["index.html", "old/page.html"])
  publish(["index.html"])
  expect io.list_names("site") == [manifest_name, "index.html"]
}

test "an empty folder can become the site" {
  io.make_folders("site")
  publish(["index.html"])
  expect io.read_text("site/index.html") == "new"
}

test "someone else's folder is left alone" {
  Fs.files["site/index.html"] = copy "mine".bytes
  expect publish(["index.html"]) fails Occupied { file: "index.html" }
  expect io.read_text("site/index.html") == "mine"
}

test "a file that someone added to the site stops the build" {
  publish(["pages/a.html"])
  io.save("site/pages/logo.png", "mine")
  expect publish(["pages/a.html"]) fails Occupied { file: "pages/logo.png" }
  expect io.exists("site/pages/logo.png")
}

const others_names: List<Text> = [
  "pages/a.html.bak",
  "pages/A.html",
  "a.html",
  "CNAME",
  "pages/old-Thumbs.db",
  "node_modules/a/b/c/d/e/f/g/h/index.js",
]

const hidden_names: List<Text> = [
  ".htaccess",
  "pages/.hidden",
  "pages/{manifest_name}",
  ".git/config",
  ".git/objects/ab/cdef",
  ".git/refs/heads/desktop.ini",
  ".well-known/security.txt",
  "Thumbs.db/notes.txt",
  "gone/deep/._a.html",
  ".icons/Icon\r",
]

test "someone's file stops the build, whatever its name, depth or size" {
  (name, contents) = (each(others_names), each("mine", ""))
  publish(["pages/a.html"])
  Fs.files["site/{name}"] = copy contents.bytes
  before = copy Fs.files
  expect publish(["pages/b.html"]) fails Occupied(occupied) and occupied.file == name
  expect Fs.files == before
}

test "someone's link stops the build, wherever it leads, and even if it has a page's name" {
  publish(["index.html", "pages/a.html"])
  io.save("logo.png", "mine")
  io.make_folders("photos")
  (name, target) = (each("link", "index.html"), each("a.html", "logo.png", "photos"))
  io.remove("site/{name}")
  file_details.make_symlink(system.any_path("../{target}"), "site/{name}")
  expect publish(["index.html"]) fails Occupied(occupied) and occupied.file == name
  expect io.list("site").any(entry => entry.name == name and entry.stat.kind is :link)
}

test "a file that has the name of a page from an earlier build is someone else's" {
  publish(["index.html", "about.html"])
  publish(["index.html"])
  io.save("site/about.html", "mine")
  expect publish(["index.html", "about.html"]) fails Occupied { file: "about.html" }
}

test "a folder that can't be read isn't taken to be empty" {
  publish(["index.html"])
  Fs.files["site/private/letter.txt"] = copy "mine".bytes
  file_details.chmod("site/private", 0o300)
  expect publish(["index.html"]) fails io.Error { reason: :denied, .. }
  expect Fs.files.has("site/private/letter.txt")
}

test "a file or a link isn't replaced by the site's folder" {
  io.make_folders("elsewhere")
  if each(true, false) {
    io.save("site", "mine")
  } else {
    file_details.make_symlink("elsewhere", "site")
  }

  before = io.list(".").map(entry => (entry.name, entry.stat.kind))
  expect publish(["index.html"]) fails _
  expect io.list(".").map(entry => (entry.name, entry.stat.kind)) == before
}

test "a file that's saved in the site while it's being built stops the build" {
  if each(true, false) { publish(["index.html"]) }
  expect replace_site("site", [1], (_, add) => {
    add("new.html", "new")
    Fs.files["site/logo.png"] = copy "mine".bytes
  }) fails Occupied { file: "logo.png" }

  expect io.read_text("site/logo.png") == "mine" and not io.exists("site/new.html")
  expect io.list_names(".") == ["site"]
}

fn in_site(name: Str) -> Path { system.any_path("site/{name}") }

const litter_names: List<Text> = [".DS_Store", "Thumbs.db", "pages/THUMBS.DB", "old/Desktop.ini"]

test "litter goes with the old site, even if it can't be read" {
  if each(true, false) { publish(["pages/a.html", "old/page.html"]) }
  name = each(litter_names)
  Fs.files["site/{name}"] = copy "litter".bytes
  file_details.chmod(in_site(name), 0o000)
  publish(["pages/a.html"])
  expect io.walk("site", _ => true).map(entry => entry.name)
    == [manifest_name, "pages", "pages/a.html"]
}

test "looking at the site while it's being built doesn't stop the build" {
  if each(true, false) { publish(["index.html"]) } else { io.make_folders("site") }
  _ = replace_site("site", [1], (_, add) => {
    add("index.html", "newer")
    Fs.files["site/.DS_Store"] = copy "litter".bytes
  })

  expect io.read_text("site/index.html") == "newer"
}

fn kind_mode_and_time(name: Str) -> (system.FileKind, Int, Int)? {
  file_details.metadata(in_site(name), follow: false)
    .map(found => (found.kind, found.mode, found.modified.seconds))
}

test "a hidden file is kept by build after build, and isn't counted" {
  (name, contents) = (each(hidden_names), each("mine", "", "\0".repeat(300_000) + "end"))
  if each(true, false) { publish(["pages/a.html", "gone/deep/a.html"]) }
  Fs.files["site/{name}"] = copy contents.bytes
  for _ in 0..2 {
    expect replace_site("site", [1], (_, add) => add("pages/b.html", "new")) == 1
    expect io.read_text(in_site(name)) == contents
    expect io.walk("site", _ => true).count(entry => entry.stat.kind is :file) == 3
  }
}

test "hidden things keep their modes and times, and so does a folder that's only there for them" {
  publish(["index.html"])
  io.make_folders("site/.git/refs")
  io.make_folders("site/private")
  for name in [".git/hook", ".git/object", "private/.env"] { io.save(in_site(name), "mine") }
  modes = [(".git/hook", 0o775), (".git/object", 0o444), (".git/refs", 0o750), ("private", 0o700)]
  time = system.FileTime.from_seconds(1_000_000)
  for (name, mode) in modes {
    file_details.chmod(in_site(name), mode)
    file_details.set_times(in_site(name), time, time)
  }

  before = modes.map(((name, _)) => kind_mode_and_time(name))
  publish(["index.html"])
  expect modes.map(((name, _)) => kind_mode_and_time(name)) == before
}

test "a hidden link is kept as a link, wherever it leads" {
  publish(["index.html"])
  io.save("logo.png", "mine")
  io.make_folders("photos")
  io.make_folders("site/.git")
  name = each(".link", ".git/link", ".DS_Store")
  target = each("index.html", "../a.html", "../logo.png", "../photos", "/")
  file_details.make_symlink(system.any_path(target), in_site(name))
  publish(["index.html"])
  expect file_details.link_target(in_site(name)) == target.bytes
  expect io.read_text("logo.png") == "mine"
}

test "a hidden file that's saved while the pages are written is kept" {
  publish(["index.html"])
  io.save("site/.htaccess", "old")
  name = each(".htaccess", ".git/config")
  _ = replace_site("site", [1], (_, add) => {
    add("index.html", "newer")
    Fs.files["site/{name}"] = copy "mine".bytes
  })

  expect io.read_text(in_site(name)) == "mine" and io.read_text("site/index.html") == "newer"
}

type Obstacle =
  | pipe
  | unreadable_file
  | unreadable_folder
  | read_only_folder
  | in_a_pages_place
  | unfinished_build

// Returns the name that the failure has to give.
fn add_obstacle(obstacle: Obstacle) -> Text {
  io.make_folders("site/.tool")
  io.save("site/.tool/mine", "mine")
  match obstacle {
    :pipe => file_details.make_pipe("site/.tool/pipe", 0o600)
    :unreadable_file => file_details.chmod("site/.tool/mine", 0o200)
    :unreadable_folder => file_details.chmod("site/.tool", 0o300)
    :read_only_folder => file_details.chmod("site/.tool", 0o555)
    :in_a_pages_place => {
      Fs.files["site/new.html/.mine"] = copy "mine".bytes
      return "new.html"
    }
    :unfinished_build => {
      Fs.files["site/.tool/.partial-tree-of-preview/mine"] = copy "mine".bytes
    }
  }

  ".tool"
}

// Builds the site, and returns what stopped that, if anything did.
fn complaint_about(names: [Text]) -> Text? {
  publish(names) catch failure {
    return match failure {
      Occupied(occupied) => occupied.file
      Changed(_) => "it changed"
      Locked(locked) => locked.folder
      io.Error(e) => e.unquoted()
      error.Error(e) => e.operator_message()
    }
  }

  none
}

test "a hidden thing that can't be kept stops the build, and isn't lost" {
  publish(["index.html"])
  name = add_obstacle(each(Obstacle.all))
  before = copy Fs.files
  expect complaint_about(["new.html"]) is some(message) and message.contains(name)
  expect Fs.files == before and io.list_names(".") == ["site"]
}

test "someone's file is the one that's named, whatever is hidden beside it" {
  publish(["index.html"])
  _ = add_obstacle(each(Obstacle.all))
  io.save("site/notes.txt", "mine")
  expect publish(["new.html"]) fails Occupied { file: "notes.txt" }
}

test "someone's file isn't replaced by the list of files" {
  Fs.files["site/{manifest_name}"] = copy "mine".bytes
  expect publish(["index.html"]) fails Occupied(occupied) and occupied.file == manifest_name
}

// Builds a site that has a repository, and calls `meddle` once the repository's first file is
// copied.
fn publish_while_copying(meddle: concurrent fn() fails io.Error) {
  publish(["old.html"])
  for name in ["HEAD", "a", "b", "c", "d", "e"] { Fs.files["site/.git/{name}"] = copy "old".bytes }
  _ = tasks.all(
    () => publish(["new.html"]),
    () => {
      while Fs.files.count((name, _) => name.ends_with(".git/HEAD")) < 2 {
        if tasks.sleep(0s) is not :woke { return }
      }

      meddle()
    },
  )
}

test "a hidden file that's saved during the copy stops the build, and isn't lost" {
  name = each(".git/HEAD", ".git/new", ".htaccess")
  expect publish_while_copying(() => {
    Fs.files["site/{name}"] = copy "newer".bytes
  }) fails Changed(changed) and changed.file == name

  expect io.read_text(in_site(name)) == "newer" and io.exists("site/old.html")
}

test "a hidden file that's removed during the copy isn't brought back" {
  expect publish_while_copying(() => io.remove("site/.git/HEAD")) fails Changed {
    file: ".git/HEAD",
  }

  expect not io.exists("site/.git/HEAD") and io.exists("site/old.html")
}

test "someone's file that's saved during the copy stops the build" {
  expect publish_while_copying(() => io.save("site/logo.png", "mine")) fails Occupied {
    file: "logo.png",
  }
}

test "litter that's left during the copy doesn't stop the build" {
  publish_while_copying(() => io.save("site/.DS_Store", "litter"))
  expect io.list_names("site") == [".git", manifest_name, "new.html"]
}

// The last holds only pages. The others are hidden, or are only there for what's hidden.
const folder_names: [Text; 5] = [".git", ".git/refs", ".empty", "private", "pages"]

type FolderNumber = Int where 0 <= it < 5
type Mode = Int where 0 <= it <= 0o777

// Root is bound by modes too if it has no capabilities, as in some containers.
type Builder = volunteer | root | root_bound_by_modes

fn folder_modes() -> List<Int?> { folder_names[..4].map(name => kind_mode_and_time(name)?.1) }

test "whatever a folder's mode, a build keeps it or stops, and leaves nothing beside the site" (
  builder: Builder,
  number: FolderNumber,
  mode: Mode,
) {
  if builder is :volunteer {
    Fs.user = 1000
    Process.own_user = 1000
  }

  publish(["pages/a.html"])
  for name in [".git/refs", ".empty", "private"] { io.make_folders(in_site(name)) }
  for name in [".git/refs/main", "private/.env"] { io.save(in_site(name), "mine") }
  file_details.chmod(in_site(folder_names[number]), mode)

  Fs.ignores_modes = true
  (modes, files) = (folder_modes(), copy Fs.files)
  Fs.ignores_modes = builder is :root
  complaint = complaint_about(["pages/b.html"])
  Fs.ignores_modes = true

  expect folder_modes() == modes and io.list_names(".") == ["site"]
  if complaint is some(message) {
    expect message.contains(folder_names[number]) and Fs.files == files
  }

  if mode >= 0o700 or (builder is :root and folder_names[number] == "pages") {
    expect complaint is none and io.exists("site/pages/b.html")
  }
}

test "a hidden folder that's made read-only during the copy stops the build" {
  expect publish_while_copying(() => file_details.chmod("site/.git", 0o555)) fails Locked {
    folder: ".git",
  }

  expect kind_mode_and_time(".git")?.1 == 0o555 and io.list_names(".") == ["site"]
}
