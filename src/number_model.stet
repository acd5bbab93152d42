// Codes a numeric field as a number: its sign, how many digits it has, and those digits. Numbers
// that drift, as sorted keys do, are coded by their step from the last one. A date is coded in the
// same ways, by its day number.
import ./byte_models { EchoModel }
import ./dates { DateFormat }
import ./layouts { Charset, Storage }
import ./model { Model, Reader, Table, Writer }
import ./numbers { Nibble, Number, Value }
import ./padding { PaddingModel, padding_of }
import ./range_coder { Corrupt }
import ./report { Bits }

type DigitCount = Int where 0 <= it <= numbers.max_digits

const powers_of_ten: List<Int> = List.filled_by(numbers.max_digits + 1, place => 10.pow(place))

// Returns 0 for 0.
inline fn digit_count(value: Value) -> DigitCount {
  // No digit is left out, and no leading zero is counted.
  claim value < Int(10).power(result)
  claim if result > 0 { value >= Int(10).power(result - 1) }

  at_least = (u64(value).bit_width() * 1233) >> 12  // 1233 / 4096 is just under log10(2).
  at_least + Int(value >= powers_of_ten[at_least])
}

// A model of whole numbers, without their leading zeros.
type Magnitudes { max_count: DigitCount, counts: Table, digits: Table }

// A place has a context for a number's first digit, ten for its second and ten for any later one.
const contexts_per_place = 21

fn Magnitudes.new(edit model: Model, max_count: DigitCount) -> Magnitudes {
  Magnitudes {
    max_count,
    counts: model.add_table(1, max_count + 1),
    digits: model.add_table(max_count * contexts_per_place, 10),
  }
}

inline fn context_after(digit: Int, is_first: Bool) -> Int {
  digit + if is_first { 1 } else { 11 }
}

simd fn Magnitudes.write(self, edit writer: Writer, value: Value) {
  claim writer.carries_on_from(old writer)

  count = digit_count(value)
  writer.put(@counts, 0, count)

  var digits = [u8(0); numbers.max_digits], left = u64(value), context = 0
  for place in 0..count {
    digits[place] = u8(left % 10)
    left /= 10
  }

  for place in reverse 0..count {
    writer.put(@digits, place * contexts_per_place + context, digits[place])
    context = context_after(digits[place], context == 0)
  }
}

simd fn Magnitudes.read(self, edit reader: Reader) -> Value {
  count = reader.get(@counts, 0)
  if count > @max_count { fail Corrupt {} }

  var value = 0, context = 0
  for place in reverse 0..count {
    digit = reader.get(@digits, place * contexts_per_place + context)
    if digit > 9 { fail Corrupt {} }
    value = 10 * value + digit
    context = context_after(digit, context == 0)
  }

  value
}

fn Magnitudes.bits_spent(self, writer: Writer) -> F64 {
  writer.bits_spent(@counts) + writer.bits_spent(@digits)
}

// Tells whether values drift: whether one is much nearer to the last than to one from long ago.
// `near` and `far` are running averages of the bits in those two distances, in 256ths.
type Trend { last: Value = 0, anchor: Value = 0, age: u8 = 0, near: Int = 0, far: Int = 0 }

inline fn Trend.add(edit self, value: Value) {
  @near += (256 * u64((value - @last).abs()).bit_width() - @near) >> 5
  @far += (256 * u64((value - @anchor).abs()).bit_width() - @far) >> 5
  @last = value
  if @age == 0 { @anchor = value }
  @age = @age +% 1
}

fn Trend.is_drifting(self) -> Bool { @near + 2 * 256 < @far }

// `odd_date` is for digits in a date's field that aren't a date, such as 99999999.
type Style = whole | step_up | step_down | blank | odd_date

type DateModel { format: DateFormat, odd_dates: Magnitudes }

pub type NumberModel {
  storage: Storage,
  charset: Charset,
  // A field that's too long for one Number has this many bytes before it, which seldom change.
  lead_size: Size,
  styles: Table,
  blanks: PaddingModel,
  signs: Table,
  leads: EchoModel,
  wholes: Magnitudes,
  steps: Magnitudes,
  date: DateModel?,
  trend: Trend = Trend {},
  last_sign: Nibble = 0,
}

pub fn NumberModel.new(
  edit model: Model,
  storage: Storage,
  charset: Charset,
  size: Size,
  date: DateFormat?,
) -> NumberModel {
  max_count = min(3 * size, numbers.max_digits)  // No byte holds more than three digits.
  NumberModel {
    storage,
    charset,
    lead_size: max(size - numbers.number_size_limit(storage), 0),
    styles: model.add_table(2, Style.all.size),
    blanks: PaddingModel(edit model, charset, 0),
    signs: model.add_table(16),
    leads: EchoModel(edit model),
    wholes: Magnitudes(edit model, max_count),
    steps: Magnitudes(edit model, max_count),
    date: date.map(format => DateModel { format, odd_dates: Magnitudes(edit model, max_count) }),
  }
}

// A numeric field can hold a valid number, or be blank, as one that was never set often is.
pub inline fn can_hold(storage: Storage, charset: Charset, bytes: [u8]) -> Bool {
  numbers.is_valid(storage, charset, bytes) or padding_of(bytes, charset).used == 0
}

// Returns none for a blank field.
inline fn NumberModel.number_in(self, bytes: [u8]) -> Number? {
  if not numbers.is_valid(@storage, @charset, bytes) { return none }
  numbers.parse(@storage, @charset, bytes[@lead_size..])
}

// What's coded for a value, which is its day number in a date's field. It's none for an odd date.
inline fn NumberModel.amount_of(self, value: Value) -> Value? {
  if @date is some(date) { date.format.day_of(value) } else { value }
}

inline fn NumberModel.value_of(self, amount: Int) -> Value {
  checked = Value.of(amount) else fail Corrupt {}
  if @date is some(date) { date.format.digits_of(checked) else fail Corrupt {} } else { checked }
}

// Roughly what it costs to spell a number out.
pub fn NumberModel.typical_bits(self) -> Int { (@trend.near + 128) >> 8 }

// The field has to be able to hold the bytes. `previous` is what it held last.
pub simd fn NumberModel.write(self, edit writer: Writer, bytes: [u8], previous: [u8]) {
  claim writer.carries_on_from(old writer)

  number = @number_in(bytes) else {
    @write_style(edit writer, :blank)
    _ = @blanks.write(edit writer, bytes)
    return
  }

  match @amount_of(number.value) {
    some(amount) if @trend.is_drifting() => {
      @write_style(edit writer, if amount >= @trend.last { :step_up } else { :step_down })
      @steps.write(edit writer, (amount - @trend.last).abs())
    }
    some(amount) => {
      @write_style(edit writer, :whole)
      @wholes.write(edit writer, amount)
    }
    none => {
      date = @date else panic("only a date can be odd")
      @write_style(edit writer, :odd_date)
      date.odd_dates.write(edit writer, number.value)
    }
  }

  writer.put(@signs, @last_sign, number.sign)
  if @lead_size > 0 { @leads.write(edit writer, bytes[..@lead_size], previous) }
}

inline fn NumberModel.write_style(self, edit writer: Writer, style: Style) {
  writer.put(@styles, Int(@trend.is_drifting()), Int(style))
}

pub simd fn NumberModel.read(self, edit reader: Reader, edit bytes: [u8], previous: [u8]) {
  style = Style.all.get(reader.get(@styles, Int(@trend.is_drifting()))) else fail Corrupt {}
  value = match style {
    :whole => @value_of(@wholes.read(edit reader))
    :step_up => @value_of(@trend.last + @steps.read(edit reader))
    :step_down => @value_of(@trend.last - @steps.read(edit reader))
    :odd_date => (@date else fail Corrupt {}).odd_dates.read(edit reader)
    :blank => {
      _ = @blanks.read(edit reader, edit bytes)
      return
    }
  }

  number = Number { value, sign: reader.get(@signs, @last_sign) }
  if not numbers.print(@storage, @charset, number, edit bytes[@lead_size..]) { fail Corrupt {} }
  if @lead_size > 0 { @leads.read(edit reader, edit bytes[..@lead_size], previous) }
}

// Call this with each new value, once it has been written or read.
pub inline fn NumberModel.remember(edit self, bytes: [u8]) {
  number = @number_in(bytes) else return
  if @amount_of(number.value) is some(amount) { @trend.add(amount) }
  @last_sign = number.sign
}

pub fn NumberModel.add_bits_spent(self, writer: Writer, edit bits: Bits) {
  bits.add(:form, writer.bits_spent(@styles))
  bits.add(:padding, @blanks.bits_spent(writer))
  bits.add(:sign, writer.bits_spent(@signs))
  bits.add(:digits, @leads.bits_spent(writer))
  if @date is some(date) {
    bits.add(:date, @wholes.bits_spent(writer) + @steps.bits_spent(writer))
    bits.add(:digits, date.odd_dates.bits_spent(writer))
  } else {
    // How many digits a number has says how many zeros pad it.
    bits.add(:padding, writer.bits_spent(@wholes.counts))
    bits.add(:digits, writer.bits_spent(@wholes.digits) + @steps.bits_spent(writer))
  }
}
