// Tells hidden things by their paths below the site's folder, such as funds/.DS_Store.

pub fn is_hidden(path: Str) -> Bool {
  path.split('/').any(name => name.starts_with(".") or is_from_windows(name))
}

// What Finder and Windows leave in a folder that someone has looked at. Nobody would miss it. But a
// hidden folder belongs to some other tool, so nothing in one is litter.
pub fn is_litter(path: Str) -> Bool {
  match path.cut_last('/') {
    (name, none) => is_litter_name(name)
    (folder, some(name)) => is_litter_name(name) and not is_hidden(folder)
  }
}

fn is_litter_name(name: Str) -> Bool { name == ".DS_Store" or is_from_windows(name) }

fn is_from_windows(name: Str) -> Bool {
  name.equals_no_case_ascii("Thumbs.db") or name.equals_no_case_ascii("desktop.ini")
}

expect is_hidden(each(".htaccess", "a/._b.html", "a/.git/b/c", "a/THUMBS.DB", "Desktop.ini/notes"))
expect not is_hidden(each("index.html", "a./b.", "old-Thumbs.db", "Thumbs.db.txt", "a/desktop.in"))

expect is_litter(each(".DS_Store", "a/b/.DS_Store", "Thumbs.db", "a/THUMBS.DB", "Desktop.ini"))
expect not is_litter(each(".htaccess", "old-Thumbs.db", "Thumbs.db.txt", "desktop.ini/notes.txt"))
expect not is_litter(each(".DS_Store.bak", ".git/refs/heads/desktop.ini"))
