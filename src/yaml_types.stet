// Tells a plain value that's a string from one that YAML 1.1 or 1.2 takes for another type.

const digits = "0123456789"

// Nulls, Booleans, not-a-number, and YAML 1.1's two special keys.
const words = `~ null Null NULL true True TRUE false False FALSE y Y yes Yes YES n N no No NO`
  + " on On ON off Off OFF .nan .NaN .NAN << ="

pub fn is_string(text: Str) -> Bool {
  not (text.is_empty() or words.words().has(text) or is_number(text) or is_timestamp(text))
}

fn is_number(text: Str) -> Bool {
  if text.strip_prefix("0o") is some(rest) { return is_run(rest, "01234567") }

  number = unsigned(text)
  if number.strip_prefix("0b") is some(rest) { return is_run(rest, "01_") }
  if number.strip_prefix("0x") is some(rest) { return is_run(rest, "0123456789abcdefABCDEF_") }
  if number is ".inf" | ".Inf" | ".INF" { return true }

  (mantissa, exponent) = number.cut(if number.has('e') { 'e' } else { 'E' })
  (whole, fraction) = mantissa.cut('.')
  if exponent is some(power) and not is_run(unsigned(power), digits) { return false }
  if is_run(whole + (fraction else ""), digits) { return true }

  // The rest are YAML 1.1's, which may have underscores or be in base 60.
  if exponent is some(power) and (power == unsigned(power) or fraction is none or whole.has(':')) {
    return false
  }

  decimals = fraction else {
    return if whole.starts_with("0") { is_run(whole, "01234567_") } else { is_whole(whole) }
  }

  if whole.is_empty() {
    is_grouped(decimals)
  } else {
    is_whole(whole) and is_grouped("0" + decimals)
  }
}

// Such as 1_000, or 22:22 in base 60.
fn is_whole(text: Str) -> Bool {
  parts = text.split(':').list()
  is_grouped(parts[0])
    and parts[1..].all(part => part.bytes is ['0'..='9'] | ['0'..='5', '0'..='9'])
}

fn is_grouped(text: Str) -> Bool {
  text.bytes is ['0'..='9', ..] and is_run(text, "0123456789_")
}

fn is_run(text: Str, allowed: Str) -> Bool {
  not text.is_empty() and text.bytes.all(b => allowed.has(b))
}

fn unsigned(text: Str) -> Str { text.strip_prefix("-") else text.strip_prefix("+") else text }

fn is_timestamp(text: Str) -> Bool {
  if past(text, "0000-00-00") == "" { return true }

  rest = past(text, "0000-0?-0?") else return false
  clock = rest.strip_prefix("T") else rest.strip_prefix("t") else rest.trim_start()
  if clock == rest { return false }

  var zone = past(clock, "0?:00:00") else return false
  if zone.starts_with(".") { zone = zone[zone.skip(1, ascii_set(digits))..] }
  zone = zone.trim_start()
  zone is "" | "Z"
    or (zone != unsigned(zone) and ["0?", "0?:00"].any(shape => past(unsigned(zone), shape) == ""))
}

// Returns what follows a start of this shape, in which 0 is a digit and ? is a digit or nothing.
fn past(text: Str, shape: Str) -> Str? {
  var at: Size = 0
  for wanted in shape.bytes {
    next = text.get(at)
    if (if wanted is '0' | '?' { next is some('0'..='9') } else { next == wanted }) {
      at += 1
    } else if wanted != '?' {
      return none
    }
  }

  text[at..]
}
