// Lays out headings, tables and amounts for people to read.
import cabling { Amounts }
import printf
import unicode { Align }

// A name from the file mustn't be able to forge a line or drive the terminal. Tables see to that
// too.
pub fn heading(text: Str) -> Text { printf.replace_control_chars(text) + "\n" }

// An indented table after a blank line, whose first columns are words, and the rest figures. It's
// left out if it has no rows.
pub fn columns(titles: [Str], rows: [List<Text>], word_columns: Int = 1) -> Text {
  if rows.is_empty() { return "" }
  var lines: List<List<Text>> = [cells(titles)]
  lines.extend(rows)
  alignments =
    List.filled_by(titles.size, at => if at < word_columns { Align.left } else { Align.right })

  var text = "\n"
  for line in unicode.format_table(lines, alignments).lines() { text.add("  {line}\n") }
  text
}

pub fn cells(texts: [Str]) -> List<Text> { texts.map(text => "{text}") }

pub fn total(payments: Amounts) -> Text { yen(payments.values().sum(amount => Int(amount))) }

pub fn yen(amount: Int) -> Text {
  if amount < 0 { "-¥{(-amount).with_commas()}" } else { "¥{amount.with_commas()}" }
}
