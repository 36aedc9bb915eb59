// The operator's limits file, which says how much each device may carry. README.md describes it.
import ./wire { max_name_size }

const blanks = ascii_set(" \t")

// In a name, any other byte is written as % and two hex digits.
const plain_bytes = ascii_set_where(c => c.is_letter() or c.is_digit() or "._-@".has(c))

// In bytes a second.
pub type Rate = Int where 1 <= it <= 1_000_000_000

pub type Limit = unlimited | blocked | rate(Rate)

pub data Limits { by_device: Map<List<u8>, Limit> = Map(), others: Limit = :unlimited }

pub fn Limits.of_device(self, device: [u8]) -> Limit { @by_device.get(device) else @others }

pub table Flaw  | description: LogLine {
  not_two_words | "has to be a name and then a limit"
  bad_name      | "has a name that's too long, or isn't escaped properly"
  bad_limit     | "has a limit that isn't unlimited, blocked or a rate in range"
  repeated_name | "has a name that's already listed"
}

pub data BadLine { number: Int, flaw: Flaw }

BadLine is Shown {
  fn text(self) -> LogLine { "line {@number} {@flaw.description}" }
}

// This takes bytes, so that a line that isn't UTF-8 is reported by its number.
pub fn parse(file: [u8]) -> Limits {
  var by_device = Map<List<u8>, Limit>(), others: Limit? = none
  for index, line in file.split('\n').list() {
    words = (line.strip_suffix("\r") else line).split_in(blanks).filter(word => not word.is_empty())
    if words.is_empty() or words[0].starts_with("#") { continue }

    number = index + 1
    [name, value] = words else fail BadLine { number, flaw: :not_two_words }
    limit = parse_limit(value) else fail BadLine { number, flaw: :bad_limit }
    earlier = if name == "*" {
      replace(edit others, limit)
    } else {
      by_device.put(parse_name(name) else fail BadLine { number, flaw: :bad_name }, limit)
    }

    if earlier is not none { fail BadLine { number, flaw: :repeated_name } }
  }

  Limits { by_device, others: others else :unlimited }
}

fn parse_limit(word: [u8]) -> Limit? {
  if word == "unlimited" { return :unlimited }
  if word == "blocked" { return :blocked }
  :rate(try Rate.of(try word.parse_digits(10)))
}

fn parse_name(word: [u8]) -> List<u8>? {
  if not word.all(c => c == '%' or plain_bytes.has(c)) { return none }
  name = try word.percent_decode()
  if name.size <= max_name_size { name } else { none }
}

// Writes a device's name as the file would have it, escaping only what has to be.
pub fn escape_name(name: [u8]) -> Text { name.percent_encode(keep: plain_bytes) }
