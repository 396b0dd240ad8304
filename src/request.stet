// The datagrams that the relay accepts. Each is one line of words, as README.md describes.

pub const max_request_size = 512

pub type Request = hello(token: Text)

pub fn parse(datagram: [u8]) -> Request? {
  match (try datagram.utf8()).words().list() {
    ["hello", token] => :hello(token)
    else => none
  }
}

expect parse("hello abc\r\n") == :hello("abc")
expect parse("hello") is none
expect parse([0xff]) is none
