// The lines that a display and the server send each other. README.md explains them.
import crc
import ./book { Place }
import ./jumps { Direction, Jump, Unit }
import ./layout { Layout, Line, Width }

// ## From the display

// The numbers are checked when the book is opened, so that the display can be told what's wrong.
// `capacity` is the field that README.md calls slots.
pub data Open { book: Text, width: Int, capacity: Int, place: Place? }

// What a display says about one line.
pub type Report = read(column: Size?) | got(check: u32) | again | dropped | kept

// A request that means something only in one view.
pub type Action = report(number: Int, report: Report) | jump(Jump)

pub type Request = ping | open(Open) | in_view(view: Int, action: Action)

// A display's first line has to be a HELLO, and no later one may be.
pub fn token_in(hello: Str) -> Str? { hello.strip_prefix("HELLO ") }

pub fn parse(line: Str) -> Request? {
  fields = line.words().list()
  match fields {
    ["PING"] => :ping
    ["OPEN", book, width, capacity] => parse_open(book, width, capacity, none)
    ["OPEN", book, width, capacity, place] =>
      parse_open(book, width, capacity, try parse_place(place))
    ["READ", view, number] => parse_report(view, number, :read(none))
    ["READ", view, number, column] => parse_report(view, number, :read(try parse_size(column)))
    ["GOT", view, number, check] =>
      parse_report(view, number, :got(try u32.of(try check.parse_digits(16))))
    ["AGAIN", view, number] => parse_report(view, number, :again)
    ["DROPPED", view, number] => parse_report(view, number, :dropped)
    ["KEPT", view, number] => parse_report(view, number, :kept)
    ["FIND", view, direction, ..] =>
      parse_jump(view, :find(try Direction.from_name(direction), fields[3..].join(" ")))
    ["SKIP", view, direction, unit] =>
      parse_jump(view, :skip(try Direction.from_name(direction), try Unit.from_name(unit)))
    ["BACK", view] => parse_jump(view, :back(1))
    ["BACK", view, steps] => parse_jump(view, :back(try parse_steps(steps)))
    else => none
  }
}

fn parse_open(book: Str, width: Str, capacity: Str, place: Place?) -> Request? {
  :open(Open { book, width: try width.to_int(), capacity: try capacity.to_int(), place })
}

fn parse_report(view: Str, number: Str, report: Report) -> Request? {
  :in_view(try view.to_int(), :report(try number.to_int(), report))
}

fn parse_jump(view: Str, jump: Jump) -> Request? { :in_view(try view.to_int(), :jump(jump)) }

// A number that's too large to hold is just too many steps, and isn't malformed.
fn parse_steps(text: Str) -> Size? {
  if text.bytes.all(byte => byte.is_digit()) {
    parse_size(text) else Size.max_items()
  } else {
    none
  }
}

fn parse_place(text: Str) -> Place? {
  (word, cell) = text.cut('.')
  Place { word: try parse_size(word), cell: try parse_size(try cell) }
}

fn parse_size(text: Str) -> Size? { Size.of(try text.parse_digits(10)) }

// ## To the display, about its connection

pub fn welcome_text(reader: Str) -> Text { "WELCOME {reader}\n" }

pub const pong_text = "PONG\n"

// Why the server ends a connection. Code that finds a reason fails with it, and talk.stet says it.
pub type Goodbye = bad | denied | busy | replaced | idle | stopping

pub fn goodbye_text(reason: Goodbye) -> Text { "BYE {reason.name}\n" }

// ## To the display, about its view

// `changed` means that the book's text isn't what it was, so the place may be another word.
pub type Status = new | resumed | changed

pub fn opened_text(view: Int, line_count: Size, status: Status) -> Text {
  "OPENED {view} {line_count} {status.name}\n"
}

// Why a book wasn't opened. The display keeps the view that it had.
pub type Refusal = book | width | slots | place | narrow | busy

pub fn refused_text(reason: Refusal) -> Text { "REFUSED {reason.name}\n" }

pub fn stale_text(view: Int) -> Text { "STALE {view}\n" }

// Whether the reader's place is known to be on the disk.
pub type Safety = saved | unsaved

pub fn at_text(view: Int, line: Size, column: Size, place: Place, safety: Safety) -> Text {
  claim result.ends_with(if safety is :saved { " saved\n" } else { " unsaved\n" })

  "AT {view} {line} {column} {place_text(place)} {safety.name}\n"
}

// ## To the display, about its lines

// Why a line isn't there. The display shows a row of these dots, so that the reader can't take the
// gap for blank space.
pub table Gap | dots: u8 {
  waiting     | 0b111111
  start       | 0b001001
  end         | 0b100100
}

// NONE has a row like a gap's, made with these dots.
const not_found_dots: u8 = 0b010010

// A book can have any run of signs, so it's the blanks that set a signal apart, as in _⠿⠿__⠿⠿_. No
// line begins with just one, or has two between its words.
fn signal_row(dots: u8, width: Width) -> List<u8> {
  List.filled_by(width, column => if column % 4 is 1 | 2 { dots } else { 0 })
}

// A display fills out a short line with blanks.
pub proof fn no_line_feels_like_a_gap(layout: Layout, number: Size, gap: Gap) {
  require number < layout.line_count()

  spec line = layout.line(number).dots
  spec row = signal_row(gap.dots, layout.width)
  claim any column in 0..layout.width { row[column] != (line.get(column) else 0) }

  // Nor does a gap feel like blank space, or like another kind of gap.
  claim any dots in row { dots != 0 }
  claim every other: Gap { other == gap or signal_row(other.dots, layout.width) != row }

  // The first line has an indent, so there's room for a row's first sign.
  prove layout.line(0).dots.size >= 3
  prove row[1] == gap.dots
}

pub proof fn no_line_feels_like_not_found(layout: Layout, number: Size) {
  require number < layout.line_count()

  spec line = layout.line(number).dots
  spec row = signal_row(not_found_dots, layout.width)
  claim any column in 0..layout.width { row[column] != (line.get(column) else 0) }

  // Nor does NONE feel like blank space, or like any gap.
  claim any dots in row { dots != 0 }
  claim every gap: Gap { signal_row(gap.dots, layout.width) != row }

  prove row[1] == not_found_dots
}

// What the server says about the lines of a view.
pub type Notice =
  | line(number: Size, line: Line)
  | drop(number: Size)
  | gap(number: Int, gap: Gap)
  | found(number: Size, column: Size)
  | not_found

pub fn notice_text(view: Int, width: Width, notice: Notice) -> Text {
  match notice {
    :line(number, line) =>
      "{checked_text(view, number, line)} {check_of(view, number, line).hex(8)}\n"
    :drop(number) => "DROP {view} {number}\n"
    :gap(number, gap) =>
      "GAP {view} {number} {gap.name} {braille_text(signal_row(gap.dots, width))}\n"
    :found(number, column) => "FOUND {view} {number} {column}\n"
    :not_found => "NONE {view} {braille_text(signal_row(not_found_dots, width))}\n"
  }
}

// The check covers a line's numbers too, so that right cells can't be filed under a wrong number.
pub fn check_of(view: Int, number: Size, line: Line) -> u32 {
  crc.crc32(0, checked_text(view, number, line))
}

fn checked_text(view: Int, number: Size, line: Line) -> Text {
  span = "{place_text(line.from)} {place_text(line.to)}"
  "LINE {view} {number} {span} {line.ending.name} {braille_text(line.dots)}"
}

fn place_text(place: Place) -> Text { "{place.word}.{place.cell}" }

// Unicode has a character for each pattern of dots, including the blank.
fn braille_text(cells: [u8]) -> Text {
  var text = ""
  for dots in cells {
    text.push_char(Char.of(0x2800 + u32(dots)) else panic("it's in the block"))
  }

  text
}
