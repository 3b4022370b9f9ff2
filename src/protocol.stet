// The nodes, and the messages that they exchange.

const max_job_size = 32

pub type Job = Text where is_job_name(it)

fn is_job_name(name: Str) -> Bool {
  1 <= name.size <= max_job_size and name.bytes.all(byte => byte is 'a'..='z' | '0'..='9' | '-')
}

pub table Node | label: Str {
  a            | "A"
  b            | "B"
  p            | "P"
}

// When a QUERY was sent. Its UNSEEN hands this back, so that an old one can be told apart (R6).
pub type Asked =
  | on_beat                     // Standby B sent it on a BEAT (R17).
  | after_releases(count: Int)  // A tick sent it, when its spooler had released the job this often.

// What a message says about its job.
pub type Kind = copy | stored | claim | grant | moved | print | query(Asked) | done | unseen(Asked)

pub table Kind.label(self) -> Str {
  :copy      => "COPY"
  :stored    => "STORED"
  :claim     => "CLAIM"
  :grant     => "GRANT"
  :moved     => "MOVED"
  :print     => "PRINT"
  :query(_)  => "QUERY"
  :done      => "DONE"
  :unseen(_) => "UNSEEN"
}

// An OFFER carries the number of B's successful failbacks, and ACCEPT hands that back, so that an
// old one can be told apart (R14).
pub type Message = beat | offer(failbacks: Int) | accept(failbacks: Int) | about(Kind, Job)

pub fn Message.label(self) -> Str {
  match self {
    :beat => "BEAT"
    :offer(_) => "OFFER"
    :accept(_) => "ACCEPT"
    :about(kind, _) => kind.label()
  }
}

pub data Send { to: Node, message: Message }

expect Job.of("cheque-42") is not none
expect Job.of("x".repeat(32)) is not none
expect Job.of("x".repeat(33)) is none

test "a job name is made of lower-case letters, digits and hyphens" {
  expect Job.of(each("", "A", "a b", "a_b", "é", "`", "\{", "/", ":")) is none
}

test "every ASCII character is allowed or refused, wherever it stands in a job name" {
  byte = u8(each(0..128))
  is_allowed = "abcdefghijklmnopqrstuvwxyz0123456789-".bytes.has(byte)
  for name in ["{Char(byte)}", "{Char(byte)}x", "x{Char(byte)}x", "x".repeat(31) + "{Char(byte)}"] {
    expect (Job.of(name) is not none) == is_allowed
  }
}
