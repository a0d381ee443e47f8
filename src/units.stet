// Times and memory sizes as Slurm spells them. A request remembers how it was spelled, so that a
// new amount can be written in the same way.

// This is millions of years or about 90 pebibytes, and leaves room to add headroom.
pub const max_amount = 100_000_000_000_000

// Seconds of time, or kibibytes of memory.
pub type Amount = Int where 0 <= it <= max_amount
pub type Unit = Amount where it >= 1

const minute = 60
const hour = 60 * minute
const day = 24 * hour
const mebibyte = 1024

// The six ways to write a time. `fields` has the seconds that each number stands for.
table TimeForm               | fields: List<Int> {
  minutes                    | [minute]
  minutes_seconds            | [minute, 1]
  hours_minutes_seconds      | [hour, minute, 1]
  days_hours                 | [day, hour]
  days_hours_minutes         | [day, hour, minute]
  days_hours_minutes_seconds | [day, hour, minute, 1]
}

table Scale | letter: Str | kibibytes: Unit {
  kibi      | "K"         | 1
  mebi      | "M"         | 1 << 10
  gibi      | "G"         | 1 << 20
  tebi      | "T"         | 1 << 30
}

// `width` is how many digits the first number is padded to.
type Style = time(form: TimeForm, width: Size) | memory(scale: Scale, suffix: Text)

// An amount, and how its author spelled it.
pub type Quantity { pub readonly amount: Amount, style: Style }

fn number(digits: Str) -> Amount? { Amount.of(try digits.parse_digits(10)) }

// Reads a time such as 90, 12:00:00 or 2-12.
pub fn read_time(text: Str) -> Quantity? {
  (days, clock) = text.cut('-')
  parts = if clock is some(rest) { [days] + rest.split(':').list() } else { text.split(':').list() }
  form = try TimeForm.all.first_where(form => {
    form.fields.size == parts.size and (form.fields[0] == day) == (clock is not none)
  })

  var seconds: Amount = 0
  for at, part in parts {
    added = try Amount.of(try (try number(part)).checked_mul(form.fields[at]))
    seconds = try Amount.of(seconds + added)
  }

  // 48:00:00 gives no sign of padding, but its author most likely writes 04:00:00.
  is_padded = parts[0].starts_with("0") or form is :hours_minutes_seconds | :minutes_seconds
  Quantity {
    amount: seconds,
    style: :time(form, if is_padded { min(parts[0].size, 2) } else { 1 }),
  }
}

// Splits "4gb" into "4" and "gb".
fn split_suffix(text: Str) -> (Str, Str) {
  end = text.skip(0, ascii_set("0123456789."))
  (text[..end], text[end..])
}

fn read_scale(suffix: Str) -> Scale? {
  upper = suffix.upper_ascii()
  Scale.all.first_where(scale => upper == scale.letter or upper == "{scale.letter}B")
}

// Reads a request such as 64G or 500mb. A bare number is in mebibytes, and sbatch takes no
// fraction.
pub fn read_memory(text: Str) -> Quantity? {
  (digits, suffix) = split_suffix(text)
  scale = if suffix.is_empty() { Scale.mebi } else { try read_scale(suffix) }
  amount = try Amount.of(try (try number(digits)).checked_mul(scale.kibibytes))
  Quantity { amount, style: :memory(scale, suffix) }
}

// Reads a size that sacct reports, such as 1.50G, and rounds it up. A bare number is in bytes.
pub fn read_measured_memory(text: Str) -> Amount? {
  (digits, suffix) = split_suffix(text)
  (whole, fraction) = digits.cut('.')
  places = fraction else ""
  numerator = try "{whole}{places}".parse_digits(10)
  denominator = try 10.checked_pow(places.size)
  if suffix.is_empty() {
    return Amount.of(numerator.ceil_div(denominator).ceil_div(1024))
  }

  Amount.of(try numerator.mul_div((try read_scale(suffix)).kibibytes, denominator, :up))
}

// The smallest difference that this spelling can express.
pub fn Quantity.unit(self) -> Unit {
  match @style {
    :time(:days_hours, _) => hour
    :time(:minutes | :days_hours_minutes, _) => minute
    :time(_, _) => 1
    :memory(scale, _) => scale.kibibytes
  }
}

pub fn Quantity.has_same_units(self, other: Quantity) -> Bool {
  match (@style, other.style) {
    (:time(form, _), :time(other_form, _)) => form == other_form
    else => @style == other.style
  }
}

// New requests are rounded up to a multiple of this, so that they look like a person's.
pub fn Quantity.step(self) -> Unit {
  max(@unit(), if @style is :time(_, _) { 5 * minute } else { 100 * mebibyte })
}

fn write_time(seconds: Int, form: TimeForm, width: Size) -> Text {
  var text = (seconds / form.fields[0]).zero_pad(width)
  for at in 1..form.fields.size {
    above = form.fields[at - 1]
    text.add(if above == day { "-" } else { ":" })
    text.add((seconds % above / form.fields[at]).zero_pad(2))
  }

  text
}

// Spells another amount as this one was spelled.
pub fn Quantity.spell(self, amount: Amount) -> Text {
  require amount % @unit() == 0

  match @style {
    :time(form, width) => write_time(amount, form, width)
    :memory(scale, suffix) => "{amount / scale.kibibytes}{suffix}"
  }
}

// Shows a measured time as sacct does.
pub fn show_time(seconds: Amount) -> Text {
  if seconds < day { return write_time(seconds, :hours_minutes_seconds, 2) }
  write_time(seconds, :days_hours_minutes_seconds, 1)
}

// Shows a measured size in the largest unit that suits it, rounded up to a tenth.
pub fn show_memory(kibibytes: Amount) -> Text {
  scale = Scale.all.last_where(scale => scale.kibibytes <= kibibytes) else Scale.kibi
  tenths = (kibibytes * 10).ceil_div(scale.kibibytes)
  fraction = if tenths % 10 == 0 { "" } else { ".{tenths % 10}" }
  "{tenths / 10}{fraction}{scale.letter}"
}
