// Gives each number in some JSON one spelling. The JSON library reads every bare number exactly,
// but only some of those in quotes.
import decimal
import json { RawJson }

// Adds a bare JSON number that depends only on the value. A fraction has a point, so that the
// library can say that it has too many places, unless that would take a long run of zeros.
fn add_number(edit out: Text, number: decimal.Written) {
  (digits, power) = number.significant()
  if digits.is_empty() { return out.push('0') }
  if number.is_negative { out.push('-') }

  point = digits.size + power
  if power == 0 {
    out.add(digits)
  } else if power > 0 or point < -20 {
    out.add("{digits}e{power}")
  } else if point > 0 {
    out.add("{digits[..point]}.{digits[point..]}")
  } else {
    out.add("0.{digits.pad_start(-power, '0')}")
  }
}

const number_bytes = ascii_set("0123456789+-.eE")

// Returns the end of the string that starts here.
fn string_end(source: [u8], start: Int) -> Int {
  var at = start + 1
  while source[at] != '"' {
    at += if source[at] == '\\' { 2 } else { 1 }
  }

  at + 1
}

// Returns the JSON without its spacing, and with each number in its one spelling. A number in
// quotes loses them if it's the value of one of `fields`. It works on the text, since a parse would
// refuse what a reader may skip or has to report, such as a repeated name.
pub fn respell(value: RawJson, fields: [Str]) -> Text {
  source = value.json()
  var out = "", at = 0, last_string: Str = ""
  while at < source.size {
    start = at
    match source[start] {
      '-' | '0'..='9' => {
        at = source.bytes.skip(start, number_bytes)
        add_number(edit out, decimal.split(source[start..at]) else panic("a RawJson is valid"))
      }
      '"' => {
        at = string_end(source, start)

        // `source` has no spacing, so a string that comes right after a colon is a field's value,
        // and the string before it is that field's name.
        is_field_value = start > 0 and source[start - 1] == ':'
        if is_field_value
            and json.unquote(last_string) is some(field)
            and fields.has(field)
            and json.unquote(source[start..at]) is some(text)
            and decimal.split(text) is some(number) {
          add_number(edit out, number)
        } else {
          out.add(source[start..at])
        }

        last_string = source[start..at]
      }
      else => {
        at += 1
        out.add(source[start..at])
      }
    }
  }

  out
}

// Returns a text that's the same for values that differ only in their spacing, or in how their bare
// numbers are spelled. Anything in quotes is left as it is.
pub fn fingerprint(value: RawJson) -> Text { respell(value, fields: []) }
