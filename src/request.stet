// The datagrams that the relay accepts. Each is one line of words, as README.md describes.
import ./exchange { Stamp, Stamps }
import ./round { ExchangeId }

pub const max_request_size = 512

pub type Request =
  | hello(token: Text)
  | stamped(ExchangeId, Stamps)
  | report(token: Text, page: Size)
  | forget(token: Text, name: Text)

pub fn parse(datagram: [u8]) -> Request? {
  match (try datagram.utf8()).words().list() {
    ["hello", token] => :hello(token)
    ["probe", id, t1] => :stamped(try parse_id(id), :probe(try parse_stamp(t1)))
    ["echo", id, t2, t3] =>
      :stamped(try parse_id(id), :echo(try parse_stamp(t2), try parse_stamp(t3)))
    ["done", id, t4] => :stamped(try parse_id(id), :done(try parse_stamp(t4)))
    ["report", token] => :report(token, 1)
    ["report", token, page] => :report(token, try Size.of(try page.parse_digits(10)))
    ["forget", token, name] => :forget(token, name)
    else => none
  }
}

fn parse_id(word: Str) -> ExchangeId? { ExchangeId(try word.parse_digits(10)) }

fn parse_stamp(word: Str) -> Stamp? { Stamp.of(try word.parse_digits(10)) }

pub fn stamped_line(id: ExchangeId, stamps: Stamps) -> Text {
  match stamps {
    :probe(t1) => "probe {Int(id)} {t1}"
    :echo(t2, t3) => "echo {Int(id)} {t2} {t3}"
    :done(t4) => "done {Int(id)} {t4}"
  }
}

expect parse("hello abc\r\n") == :hello("abc")
expect parse("hello") is none
expect parse([0xff]) is none
expect parse("echo 1 2 3") == :stamped(ExchangeId(1), :echo(2, 3))

test "a stamp is a whole number that fits in 63 bits" {
  expect parse("done 1 9223372036854775807") == :stamped(ExchangeId(1), :done(Int.max_value()))
  expect parse("done 1 {each("9223372036854775808", "-1", "1.5", "1e9", "1 2", "")}") is none
}

test "stamps are passed on as they came" (id: Size, stamps: Stamps) {
  expect parse(stamped_line(ExchangeId(id), stamps)) == :stamped(ExchangeId(id), stamps)
}
