// Tells hidden things by their paths below the site's folder, such as funds/.DS_Store.

// What Finder and Windows leave in a folder that someone has looked at. Nobody would miss it.
pub fn is_litter(path: Str) -> Bool {
  (above, last) = path.cut_last('/')
  name = last else above
  name == ".DS_Store" or is_from_windows(name)
}

fn is_from_windows(name: Str) -> Bool {
  name.equals_no_case_ascii("Thumbs.db") or name.equals_no_case_ascii("desktop.ini")
}

expect is_litter(each(".DS_Store", "a/b/.DS_Store", "Thumbs.db", "a/THUMBS.DB", "Desktop.ini"))
expect not is_litter(each(".htaccess", "old-Thumbs.db", "Thumbs.db.txt", "desktop.ini/notes.txt"))
