// Returns the words and the quoted texts of all the statements.
fn texts_in(file: Str) -> List<Text> {
  var texts = List<Text>()
  each_statement(file, (_, edit input) => {
    while input.skip_to_token() is not none { texts.push(read_text(edit input, "text")) }
  })

  texts
}

table Piece | written: Str {
  word      | "Flat"
  digit     | "4"
  hash      | "#"
  space     | " "
  comment   | " # "
  line_feed | "\n"
  lone_cr   | "\r"
}

test "a file is refused, or else all of it is read but its plain comments" (pieces: List<Piece>) {
  file = pieces.map(piece => piece.written).join("")
  found = texts_in(file) catch _ {
    expect pieces.has(:hash) or pieces.has(:lone_cr)
    return
  }

  // Nobody would take a line that starts with a #, or a # on its own, for anything else.
  meant = file.replace("\r", "\n").lines().flat_map(line => {
    words = line.words().map(word => Text(word))
    end = if line.trim().starts_with("#") { 0 } else { words.find("#") else words.size }
    copy words[..end]
  })

  expect found == meant
}
