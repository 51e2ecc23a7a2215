// Puts a name in double quotes, with its own doubled, where it could otherwise be misread.

const special_in_list = ascii_set(",\"")
const special_in_csv = ascii_set(",\"\n\r")

// Quotes a name such as "Lee, Di", which would read as two. A line break needs no quotes here,
// since the text reports replace every control character before they print it.
pub fn list_item(name: Str) -> Text { quote_if_any(name, special_in_list) }

// CSV keeps a name exactly, so a line break has to be quoted or it would end the row. The csv
// package would also quote a field that starts with a byte-order mark.
pub fn csv_field(field: Str) -> Text { quote_if_any(field, special_in_csv) }

fn quote_if_any(text: Str, special: AsciiSet) -> Text {
  if text.find_in(special) is none { text } else { "\"{text.replace(`"`, `""`)}\"" }
}
