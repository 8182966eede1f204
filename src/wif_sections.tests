import system { FakeDisk }

// Returns the line and the value of Threads in [WARP], or why there's none.
fn threads_in(file: [u8]) -> Text {
  find_threads(file) catch e { e.message }
}

fn find_threads(file: [u8]) -> Text {
  sections = Sections.of(file)
  warp = sections.needed("WARP")
  entry = warp.find("Threads") else return "none"
  "{entry.line}: {entry.value.utf8_lossy()}"
}

test "case, spaces, comments, blank lines and a byte order mark are ignored" {
  expect threads_in("[WARP]\nThreads=7\n") == "2: 7"
  expect threads_in("\u{feff}; [WEFT]\r\n \t\r\n [ warp\t] ; a\r\n\tTHREADS = 7\t; b=c\r\n")
    == "4: 7"
  expect threads_in("[WARP]\nColor=1\n;Threads=7\n[WEFT]\nThreads=8\n") == "none"
}

test "other sections and keys may hold anything, and come twice" {
  junk: List<u8> = [0, 0xff, '\r', 0xc3]
  notes = concat(["[NOTES]\n", junk, "\n[see below\n[Warp] is silk\n=\nThreads=1\n"])
  color = concat(["Color=", junk, "\n", junk, "=\n"])
  expect threads_in(concat([notes, "[WARP]\nThreads=7\n", color, color, notes])) == "8: 7"
}

test "an empty section counts as absent" {
  expect threads_in("[WARP]\n; later\n\n[WEFT]\nThreads=8\n") == "it has no [WARP]"
  expect threads_in("[WARP]\n[WARP]\nThreads=7\n[WARP]\n\n") == "3: 7"
}

test "a malformed line, or what's read and comes twice, is refused" {
  expect threads_in("\n[WARP\nThreads=7\n") == "line 2: expected [SECTION]"
  expect threads_in("[WIF]\n[WARP\nThreads=7\n") == "it has no [WARP], or line 2 is malformed"
  for line in ["Threads 7", " = 7", "[WEFT", "[]", "[WEFT] Threads=8", "Color ; =1"] {
    expect threads_in("[WARP]\nThreads=7\n{line}\n") == "line 3: expected key=value"
  }

  expect threads_in("[WARP]\nThreads=7\nthreads=7\n") == "line 3: Threads comes twice"
  expect threads_in("[WARP]\nThreads=7\n[warp]\nColor=1\n") == "line 3: [WARP] comes twice"
}

test "any last line needs its line break" {
  for last in ["a=1", "a=1\r", "[NOTES]", "; end", " "] {
    expect threads_in("[WARP]\nThreads=7\n[TEXT]\n{last}")
      == "line 4: it has no line break, so the file may be cut short"
  }
}

test "a loom file is known by its first line that isn't blank or a comment"
    with Fs, Disk, FileInfo, FileControl = FakeDisk.new() {
  start = each("", "\u{feff}", " \t", "\r\n; [a\n\n", ";" + "#".repeat(9_000) + "\n")
  rest = each("[", "", "#[", "P1", "; [", "x\n[")
  io.save("design", "{start}{rest}")
  var reader = io.reader("design")
  expect is_loom_file(edit reader) == (rest == "[")
  expect reader.read_all() == "{start}{rest}"
}
