// Reads the lines of input.
import ./protocol { Job, Node }
import ./spooler { Event }

const max_number_digits = 9

pub type SpoolerName = a | b

// A command can't forge a message: those only come from the network, by `deliver`.
pub type LocalEvent = Event where it is not :receive(_, _)

pub type Command = event(SpoolerName, LocalEvent) | deliver(number: Int) | show(Node)

pub type Malformed {}

// Returns none for a blank line.
pub fn parse(line: [u8]) -> Command? {
  text = line.utf8() else fail Malformed {}
  words = text.split(' ').filter(word => not word.is_empty())
  match words {
    [] => none
    ["submit", name, job] => :event(parse_spooler(name), :submit(parse_job(job)))
    ["release", name, job] => :event(parse_spooler(name), :release(parse_job(job)))
    ["tick", name] => :event(parse_spooler(name), :tick)
    ["failback", name] => :event(parse_spooler(name), :failback)
    ["clear", name] => :event(parse_spooler(name), :clear)
    ["crash", name] => :event(parse_spooler(name), :crash)
    ["restart", name] => :event(parse_spooler(name), :restart)
    ["deliver", number] => :deliver(parse_number(number))
    ["show", name] => :show(parse_node(name))
    else => fail Malformed {}
  }
}

fn parse_node(word: Str) -> Node {
  Node.all.first_where(node => node.label == word) else fail Malformed {}
}

fn parse_spooler(word: Str) -> SpoolerName {
  match parse_node(word) {
    :a => :a
    :b => :b
    :p => fail Malformed {}
  }
}

fn parse_job(word: Str) -> Job { Job.of(word) else fail Malformed {} }

fn parse_number(word: Str) -> Int {
  if word.size > max_number_digits { fail Malformed {} }
  word.parse_digits(10) else fail Malformed {}
}

test "each event is read" {
  expect parse("submit A j-1") == :event(:a, :submit("j-1"))
  expect parse("release B j") == :event(:b, :release("j"))
  expect parse("tick A") == :event(:a, :tick)
  expect parse("failback B") == :event(:b, :failback)
  expect parse("clear A") == :event(:a, :clear)
  expect parse("crash B") == :event(:b, :crash)
  expect parse("restart A") == :event(:a, :restart)
  expect parse("deliver 999999999") == :deliver(999_999_999)
  expect parse("deliver 000000007") == :deliver(7)
  expect parse("show P") == :show(:p)
}

test "extra spaces are ignored" {
  expect parse("  show   B ") == :show(:b)
  expect parse(each("", "   ")) is none
}

test "an unknown event or a wrong number of words is malformed" {
  line =
    each("print A j", "Tick A", "tick", "tick A j", "submit A", "submit A j k", "tick\tA", "\t")
  expect parse(line) fails Malformed {}
}

test "a bad argument is malformed" {
  expect parse(each("tick P", "submit P j", "show a", "show C", "submit A J")) fails Malformed {}
  expect parse(
    "deliver " + each("0000000001", "+1", "-1", "1_0", "1.0", "x", "١")
  ) fails Malformed {}
  expect parse(concat(["submit A ", [u8(0xff)]])) fails Malformed {}
}
