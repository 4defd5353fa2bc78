// Decides whether an entry's colons leave any doubt about which numbers are its own.
//
// A name may have colons, so it's the last one on a line that ends it. But if a note or a second
// entry follows the numbers, the last colon is in that, and the wrong numbers would be used. And if
// a limit's figure is left out, the last colon may be in a time of day.
part of parser

// What an entry has after its name. A limit may have just one figure, and every time's minutes look
// like one, so its times can't be judged by counting.
type Expected = figures | numbers(fewest: Int)

// The reasons to refuse a line, each with an example.
type Doubt =
  | number_in_name     // address Home: 52, 84  # was: 12 10
  | entry_after_time   // address Flat 2:30 40  # was: 5 8
  | minutes_as_figure  // limit Homes 22:00-07:00

// A colon of a time such as 22:00:30 comes before its minutes or its seconds.
type Role = punctuation | minutes | seconds

// `after` is the text as far as the next colon.
data Colon { role: Role, after: Str }

// The signs and the point that a Number is written with.
const number_marks = ascii_set("+-.")

const ordinal_endings: List<Text> = ["st", "nd", "rd", "th"]

// `entry` is all of the line after its keyword.
fn doubt_about(entry: Str, expected: Expected) -> Doubt? {
  colons = colons_in(entry)
  last = try colons.last()

  // Seconds are let through, since "limit From 22:00:45" may well mean a figure of 45.
  if expected is :figures and last.role is :minutes { return :minutes_as_figure }

  in_name = colons[..colons.size - 1]
  for i, colon in in_name {
    if colon.role is :punctuation {
      // Any number here may be the entry's own, however mistyped, unless it's a time's hours.
      is_before_time = in_name.get(i + 1)?.role == Role.minutes
      text = if is_before_time { split_last_digits(colon.after).0 } else { colon.after }
      if starts_with_number(text) { return :number_in_name }
    } else if expected is :numbers(fewest) and count_leading_numbers(colon.after) >= fewest {
      // The entry's own colon can look like a time's, as in "wall Fence 2:30 0 30 20 10".
      return :entry_after_time
    }
  }

  none
}

fn colons_in(text: Str) -> List<Colon> {
  parts = text.split(':').list()
  var colons = List<Colon>()
  for i in 1..parts.size {
    role: Role = if not starts_with_sixtieths(parts[i]) {
      :punctuation
    } else if colons.last() is some(previous) and previous.could_lead_to_seconds() {
      :seconds
    } else if ends_with_hours(parts[i - 1]) {
      :minutes
    } else {
      :punctuation
    }

    colons.push(Colon { role, after: parts[i] })
  }

  colons
}

// Whether it's in a time, with nothing but its two digits before the next colon.
fn Colon.could_lead_to_seconds(self) -> Bool { @role is not :punctuation and @after.size == 2 }

// From 0 to 24, and not part of a word such as R1.
fn ends_with_hours(text: Str) -> Bool {
  (before, digits) = split_last_digits(text)
  digits.to_int() is some(0..=24) and not (before.bytes is [.., 'A'..='Z' | 'a'..='z'])
}

// From 00 to 59, and not part of a number such as 45.5.
fn starts_with_sixtieths(text: Str) -> Bool {
  (digits, after) = split_first_digits(text)
  digits.size == 2 and digits < "60" and not (after.bytes is ['.', '0'..='9', ..])
}

// This looks for numbers that were mistyped too, so it allows more than `number_marks`: a space
// after a sign, and the minus of a printed report, which the parser can't read.
fn starts_with_number(text: Str) -> Bool {
  (_, rest) = unicode.split_prefix_where(text, c => c.is_space() or c == '−' or is_number_mark(c))
  rest.bytes is ['0'..='9', ..]
}

fn is_number_mark(c: Char) -> Bool { u8.of(Int(c)) is some(byte) and number_marks.has(byte) }

// This counts only numbers that the parser could read. The last may run straight into other text,
// as in "84#", though "5th" is a word.
fn count_leading_numbers(text: Str) -> Int {
  words = unicode.words(text)
  count = words.find_where(word => Number.read(word) is none) else return words.size
  (digits, rest) = split_first_digits(words[count].trim_chars(number_marks))
  if digits.is_empty() or ordinal_endings.has(rest.lower_ascii()) { count } else { count + 1 }
}

fn split_first_digits(text: Str) -> (Str, Str) {
  unicode.split_prefix_where(text, c => c.is_digit())
}

fn split_last_digits(text: Str) -> (Str, Str) {
  unicode.split_suffix_where(text, c => c.is_digit())
}
