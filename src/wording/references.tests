import ../notation

test "reading changes nothing but letters and their marks" (start: Text, end: Text) {
  for middle in ["", " @B ", " A and c"] {
    written = start + middle + end
    wording = read(written, 5) catch _ { continue }
    printed = notation.format_option(wording, wording.letters)
    expect printed.replace("@", "").lower_ascii() == written.replace("@", "").lower_ascii()
  }
}
