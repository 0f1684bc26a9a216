// Recognizes the lines that mail programs put above a quotation.
import unicode
import ./dates { WrittenDate }
import ./lines { Line, has_digit, narrowest_wrap }

// What an introduction says about the quoted letter, as it's written. Any of it may be empty.
pub data Label {
  writer: Text = "",
  date: WrittenDate = WrittenDate(""),
  recipients: Text = "",
  subject: Text = "",
  is_writer_set_off: Bool = false,  // A date, dashes or "From:" shows where the name begins.
}

pub type Form =
  | attribution     // On 3 March 2004, Ann wrote:
  | reply_banner    // -----Original Message-----
  | forward_banner  // Begin forwarded message:
  | headers         // From: Ann, and so on

pub data Introduction { form: Form, label: Label = Label {}, line_count: Size = 1 }

// Looks for an introduction at the start of `lines`. Under a banner, one header is enough.
pub fn at_start(lines: [Line], is_under_banner: Bool) -> Introduction? {
  banner(lines[0].text) else headers(lines, is_under_banner) else attribution(lines)
}

const banner_trim = ascii_set("- \t")

// BANNER in plain_text.py lists these too, to keep them on their own lines in flowed mail.
fn banner(text: Str) -> Introduction? {
  if text.trim() == "Begin forwarded message:" { return Introduction { form: :forward_banner } }
  if not text.trim_start().starts_with("--") { return none }
  match text.trim_chars(banner_trim).lower_ascii() {
    "original message" => Introduction { form: :reply_banner }
    "forwarded message" => Introduction { form: :forward_banner }
    else => none
  }
}

// HEADER in plain_text.py lists these too, along with "Sent", so change the two together.
type Field = from | date | to | cc | subject | reply_to | importance

fn field_of(text: Str) -> (Field, Str)? {
  (before, some(value)) = text.cut(':') else return none
  if before.size > 16 { return none }

  // Gmail turns a bold name into *From:*.
  name = before.trim().trim_prefix("*").lower_ascii().replace("-", "_")
  field = try if name == "sent" { Field.date } else { Field.from_name(name) }
  (field, value.trim_prefix("*").trim())
}

fn headers(lines: [Line], is_under_banner: Bool) -> Introduction? {
  has_rule = lines[0].text.starts_with("_____") and lines[0].text.bytes.all(byte => byte == '_')
  var fields = Map<Field, Text>(), at: Size = if has_rule { 1 } else { 0 }
  while has_rule and lines.get(at)?.is_blank() == true { at += 1 }

  while lines.get(at) is some(line) and line.depth == lines[0].depth {
    (field, value) = field_of(line.text) else break
    if fields.has(field) { break }
    wrapped = if field is :to | :cc { wrapped_addresses(lines[at..]) } else { lines[..0] }
    fields[field] = value + wrapped.map(more => " {more.text.trim()}").join("")
    at += 1 + wrapped.size
  }

  label = Label {
    writer: try fields.get(:from),
    date: WrittenDate(fields.get(:date) else ""),
    recipients: [Field.to, :cc].filter_map(field => fields.get(field)).join(", "),
    subject: fields.get(:subject) else "",
    is_writer_set_off: true,
  }

  // An invitation may have a From and a Date of its own, so without a banner it takes more.
  is_complete = fields.has(:subject) and has_digit(label.date.text)
  if not is_under_banner and not is_complete { return none }
  Introduction { form: :headers, label, line_count: at }
}

// Returns the lines that continue the list of addresses in the first line, if a header ends them.
fn wrapped_addresses(lines: [Line]) -> [Line] {
  for at in 1..lines.size {
    if lines[at].is_blank() or lines[at].depth != lines[0].depth { break }
    if field_of(lines[at].text) is not none { return lines[1..at] }
    if not could_continue(lines[at - 1].text, lines[at].text) { break }
  }

  lines[..0]
}

fn could_continue(addresses: Str, next: Str) -> Bool {
  addresses.ends_with(";")
    or addresses.ends_with(",")
    or next != next.trim_start()
    or next.has('@')
    or addresses.size + 1 + next.cut(' ').0.size > narrowest_wrap
}

// A long attribution is wrapped over as many as three lines.
fn attribution(lines: [Line]) -> Introduction? {
  window = lines.first_items(3)
  last = try window.find_where(line => line.text.ends_with(":"))
  wrapped = window[..last + 1]
  if wrapped.any(line => line.is_blank() or line.depth != lines[0].depth) { return none }

  text = wrapped.map(line => line.text.trim()).join(" ").replace("< ", "<")
  label =
    try attribution_label(text.trim_start_chars(banner_trim), has_dashes: text.starts_with("--"))

  // The last line of someone's own writing, such as "On 9 May at the station", mustn't be taken for
  // the start of one. A mail program puts a time or a comma there.
  first = lines[0].text
  is_automatic =
    has_digit(label.date.text) and has_digit(first) and (first.has(':') or first.has(','))
  if last > 0 and not is_automatic { return none }

  // If the last line is an attribution by itself, as under "At 10:30", it takes a year too.
  stands_alone = last > 0 and attribution_label(wrapped[last].text.trim()) is not none
  if stands_alone and not dates.has_year(label.date.text) { return none }
  Introduction { form: :attribution, label, line_count: last + 1 }
}

pub const aol_start = "In a message dated "

fn attribution_label(text: Str, has_dashes: Bool = false) -> Label? {
  subject = try (text.strip_suffix(" wrote:") else text.strip_suffix(" writes:"))
  dated = subject.strip_prefix("On ")
    else subject.strip_prefix("At ")
    else subject.strip_prefix(aol_start)
  words = unicode.words(dated else subject)
  date_size = if dated is none { 0 } else { dates.leading_word_count(words) }
  name = words[date_size..]
  if not is_name(name) or (dated is not none and date_size == 0) { return none }

  writer = name.join(" ")
  date = words[..date_size].join(" ")
  Label {
    writer: if ["you", "i", "he", "she", "they"].has(writer.lower_ascii()) {
      ""
    } else {
      writer.trim_suffix(",")
    },
    date: WrittenDate(date.trim_suffix(",")),
    // "At 10:30 tonight" may be someone's own words. A mail program's date has a year or a comma.
    is_writer_set_off: has_dashes or dates.has_year(date) or date.ends_with(","),
  }
}

const name_particles = ["and", "&", "de", "van", "von", "der"]

const titles = [
  "mr", "mrs", "ms", "dr", "prof", "rev", "fr", "st", "jr", "sr", "capt", "lt", "col", "sgt",
]

const short_names = ["wm", "chas", "geo", "jas", "robt", "thos"]

const pronouns = ["we", "you", "they", "it"]

// Tells a name from the end of someone's sentence, as in "after the war your father wrote:".
fn is_name(words: [Str]) -> Bool {
  if words.is_empty() or words.size > 8 { return false }
  for at, word in words[..words.size - 1] {
    if ends_a_sentence(words, at) or word == "I" or pronouns.has(word.lower_ascii()) {
      return false
    }
  }

  words.size == 1 or words[words.size - 1].has('@') or words.all(word => {
    name_particles.has(word) or not word.first_chars(1).chars.any(c => unicode.is_lower(c))
  })
}

// The full stop of a title or a shortened name doesn't, nor one inside quotation marks, and nor do
// initials such as "J." or "J.R.".
fn ends_a_sentence(words: [Str], at: Size) -> Bool {
  word = words[at]
  stem = word.strip_suffix(".") else return word.ends_with("!") or word.ends_with("?")
  is_shortened = titles.has(stem.lower_ascii()) or short_names.has(stem.lower_ascii())
  is_initial = (stem.cut_last('.').1 else stem).char_count() == 1
  not (is_shortened or is_initial or is_in_quotes(words, at))
}

const quotation_marks = [("\"", "\""), ("'", "'"), ("“", "”"), ("‘", "’")]

// Says whether quotation marks open by the word at `at`, and close after it.
fn is_in_quotes(words: [Str], at: Size) -> Bool {
  quotation_marks.any(((open, close)) => {
    first = words[..at + 1].find_last_where(word => word.starts_with(open)) else return false
    words[first..].find_where(word => word.cut('<').0.trim_suffix(",").ends_with(close))
        is some(more)
      and first + more > at
  })
}
