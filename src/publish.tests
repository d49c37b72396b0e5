import system { FakeDisk }
import unix

with Fs, Disk, FileInfo, FileControl = FakeDisk.new(), Process = unix.FakeProcess.new()

fn publish(names: [Text]) {
  _ = replace_site("site", add => for name in names { add(name, "new") })
}

test "pages of the last build that are no longer needed are removed" {
  publish(["index.html", "old/page.html"])
  publish(["index.html"])
  expect io.list_names("site") == [manifest_name, "index.html"]
}

test "an empty folder can become the site" {
  io.make_folders("site")
  publish(["index.html"])
  expect io.read_text("site/index.html") == "new"
}

test "someone else's folder is left alone" {
  Fs.files["site/index.html"] = copy "mine".bytes
  expect publish(["index.html"]) fails Occupied { file: "index.html" }
  expect io.read_text("site/index.html") == "mine"
}

test "a file that someone added to the site stops the build" {
  publish(["pages/a.html"])
  io.save("site/pages/logo.png", "mine")
  expect publish(["pages/a.html"]) fails Occupied { file: "pages/logo.png" }
  expect io.exists("site/pages/logo.png")
}
