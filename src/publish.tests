import file_details
import system { FakeDisk }
import unix

with Fs, Disk, FileInfo, FileControl = FakeDisk.new(), Process = unix.FakeProcess.new()

fn publish(names: [Text]) {
  _ = replace_site("site", add => for name in names { add(name, "new") })
}

test "pages of the last build that are no longer needed are removed" {
  publish(["index.html", "old/page.html"])
  publish(["index.html"])
  expect io.list_names("site") == [manifest_name, "index.html"]
}

test "an empty folder can become the site" {
  io.make_folders("site")
  publish(["index.html"])
  expect io.read_text("site/index.html") == "new"
}

test "someone else's folder is left alone" {
  Fs.files["site/index.html"] = copy "mine".bytes
  expect publish(["index.html"]) fails Occupied { file: "index.html" }
  expect io.read_text("site/index.html") == "mine"
}

test "a file that someone added to the site stops the build" {
  publish(["pages/a.html"])
  io.save("site/pages/logo.png", "mine")
  expect publish(["pages/a.html"]) fails Occupied { file: "pages/logo.png" }
  expect io.exists("site/pages/logo.png")
}

const others_names: List<Text> = [
  "pages/a.html.bak",
  "pages/A.html",
  "a.html",
  "CNAME",
  ".htaccess",
  "pages/.hidden",
  "pages/{manifest_name}",
  ".git/config",
  ".git/objects/ab/cdef",
  ".well-known/security.txt",
  "node_modules/a/b/c/d/e/f/g/h/index.js",
]

test "someone's file stops the build, whatever its name, depth or size" {
  (name, contents) = (each(others_names), each("mine", ""))
  publish(["pages/a.html"])
  Fs.files["site/{name}"] = copy contents.bytes
  before = copy Fs.files
  expect publish(["pages/b.html"]) fails Occupied(occupied) and occupied.file == name
  expect Fs.files == before
}

test "someone's link stops the build, wherever it leads, and even if it has a page's name" {
  publish(["index.html", "pages/a.html"])
  io.save("logo.png", "mine")
  io.make_folders("photos")
  (name, target) = (each("link", ".link", "index.html"), each("a.html", "logo.png", "photos"))
  io.remove("site/{name}")
  file_details.make_symlink(system.any_path("../{target}"), "site/{name}")
  expect publish(["index.html"]) fails Occupied(occupied) and occupied.file == name
  expect io.list("site").any(entry => entry.name == name and entry.stat.kind is :link)
}

test "a file that has the name of a page from an earlier build is someone else's" {
  publish(["index.html", "about.html"])
  publish(["index.html"])
  io.save("site/about.html", "mine")
  expect publish(["index.html", "about.html"]) fails Occupied { file: "about.html" }
}

test "a folder that can't be read isn't taken to be empty" {
  publish(["index.html"])
  Fs.files["site/private/letter.txt"] = copy "mine".bytes
  file_details.chmod("site/private", 0o300)
  expect publish(["index.html"]) fails io.Error { reason: :denied, .. }
  expect Fs.files.has("site/private/letter.txt")
}

test "a file or a link isn't replaced by the site's folder" {
  io.make_folders("elsewhere")
  if each(true, false) {
    io.save("site", "mine")
  } else {
    file_details.make_symlink("elsewhere", "site")
  }

  before = io.list(".").map(entry => (entry.name, entry.stat.kind))
  expect publish(["index.html"]) fails _
  expect io.list(".").map(entry => (entry.name, entry.stat.kind)) == before
}

test "a file that's saved in the site while it's being built stops the build" {
  if each(true, false) { publish(["index.html"]) }
  expect replace_site("site", add => {
    add("new.html", "new")
    Fs.files["site/logo.png"] = copy "mine".bytes
  }) fails Occupied { file: "logo.png" }

  expect io.read_text("site/logo.png") == "mine" and not io.exists("site/new.html")
  expect io.list_names(".") == ["site"]
}

fn in_site(name: Str) -> Path { system.any_path("site/{name}") }

const litter_names: List<Text> = [".DS_Store", "Thumbs.db", "pages/THUMBS.DB", "old/Desktop.ini"]

test "litter goes with the old site, even if it can't be read" {
  if each(true, false) { publish(["pages/a.html", "old/page.html"]) }
  name = each(litter_names)
  Fs.files["site/{name}"] = copy "litter".bytes
  file_details.chmod(in_site(name), 0o000)
  publish(["pages/a.html"])
  expect io.walk("site", _ => true).map(entry => entry.name)
    == [manifest_name, "pages", "pages/a.html"]
}

test "looking at the site while it's being built doesn't stop the build" {
  if each(true, false) { publish(["index.html"]) } else { io.make_folders("site") }
  _ = replace_site("site", add => {
    add("index.html", "newer")
    Fs.files["site/.DS_Store"] = copy "litter".bytes
  })

  expect io.read_text("site/index.html") == "newer"
}
