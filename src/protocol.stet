// What a client and the server say to each other. Each request is one line that begins with a tag
// of the client's choosing, and its reply is one line that begins with the same tag.

pub const max_line_size = 256

pub data Request { tag: Text, command: Command }
pub type Command = status

// Returns none if the line isn't in this protocol at all.
pub fn parse(line: [u8]) -> Request? {
  words = (try line.utf8()).words().list()
  [tag, verb, ..] = words else return none
  if not tag.bytes.all(byte => byte is '!'..='~') { return none }
  command: Command = match (verb, words[2..]) {
    ("status", []) => :status
    else => return none
  }

  Request { tag, command }
}
