// A sentence with its sums and percentages picked out.
pub view Prose(text: Str) {
  for at, (words, figure) in split_at_figures(text) key at {
    {words}
    if not figure.is_empty() { <b class="figure">{figure}</b> }
  }
}

// Returns each run of plain words, with the figure that follows it.
fn split_at_figures(text: Str) -> List<(Text, Text)> {
  var runs = List<(Text, Text)>(), words = ""
  for at, word in text.split(' ').list() {
    if at > 0 { words.add(" ") }
    bare = word.strip_suffix(".") else word.strip_suffix(",") else word
    if bare.starts_with("$") or bare.ends_with("%") {
      runs.push((words, bare))
      words = word[bare.size..]
    } else {
      words.add(word)
    }
  }

  runs.push((words, ""))
  runs
}

expect split_at_figures("Pay $1,000.50, or 2%.")
  == [("Pay ", "$1,000.50"), (", or ", "2%"), (".", "")]

test "no text is lost or changed" (text: Text) {
  expect split_at_figures(text).map(run => run.0 + run.1).join("") == text
}
