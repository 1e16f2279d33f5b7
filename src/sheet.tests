import ./spelling { Column }

// A download or an import treats each of these specially. Dropping an apostrophe from one of them
// gives another.
const pieces: List<Text> = [
  "", "'", "''", "a", "9", "007", "true", "=", "-", "+", "@", "$", " ", ",", ";", "\t", "\n", "\r",
  "\"", "\u{feff}",
]

// Each text of up to three pieces, both bare and after an apostrophe.
fn odd_texts() -> List<Text> {
  bare = pieces.flat_map(a => pieces.flat_map(b => pieces.map(c => "{a}{b}{c}")))
  bare + bare.map(text => "'{text}")
}

fn file_of(take out: csv.Writer, texts: [Text]) -> Text {
  out.write_row(["Title", "Subject", "First year"])
  for text in texts { out.write_row([copy text, copy text, "2017"]) }
  out.take_text()
}

// This has its own writer, since the files that people have already downloaded must still import.
fn download_of(texts: [Text]) -> Text {
  file_of(csv.Writer.for_people(',', [:words, :words]), texts)
}

// Each row has the same title and subject.
fn imported(file: Str) -> List<Text> {
  var titles = List<Text>()
  each_row(
    file,
    [],
    _ => true,
    row => {
      expect row.cell("subject") == row.cell("title")
      titles.push(row.cell("title"))
    },
  )

  titles
}

test "a download's words are spelled as they always have been" {
  columns = [Column.words("Title"), Column.words("Subject"), Column.plain("First year")]
  expect file_of(spelling.writer(columns), odd_texts()) == download_of(odd_texts())
}

test "any text comes back from a download as it was, but for the spaces around it" {
  texts = odd_texts()
  read = imported(download_of(texts))
  for i, text in texts { expect read[i] == unicode.trim(text) }
}

// The exceptions are found by downloading every text, so this has no copy of the rule for them.
test "any text is imported as it's written, unless that's how a download spells another" {
  texts = odd_texts()
  var spelled = Map<Text, Text>()
  for i, row in csv.rows(download_of(texts), ',')[1..] { spelled[row[0]] = texts[i] }

  read = imported(file_of(csv.Writer.for_programs(','), texts))
  for i, text in texts { expect read[i] == unicode.trim(spelled.get(text) else text) }
}
