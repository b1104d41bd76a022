// A whole driver for a display, with each of the duties that README.md gives it, for races.tests to
// run against the real server. Its messages and the server's wait in queues, so they cross changes
// of width, reconnections and crashes.
import server/scenarios { power_loss, start, write_bytes }
import ../book { Book, Place }
import ../samples
import ./replies { At, parse_at, parse_int, parse_place }

pub table Model | width: Int | slots: Int {
  tiny          | 7          | 2
  small         | 9          | 3
  large         | 16         | 4
  tall          | 7          | 4
}

pub type Column = Int where 0 <= it <= 16
pub type LineNumber = Int where -1 <= it <= 13

pub table Jump  | request: Str {
  find_next     | "FIND # next a*"
  find_previous | "FIND # previous the"
  find_nothing  | "FIND # next dog"
  skip_on       | "SKIP # next paragraph"
  skip_back     | "SKIP # previous paragraph"
  go_back       | "BACK #"
}

pub type Step =
  | forward
  | back
  | read(LineNumber, Column)
  | touch(Column)
  | ask_to(Jump)
  | resize(Model)
  | ask_for_too_narrow
  | reconnect
  | pick_up(Model)
  | swap_displays
  | server_crashes
  | server_runs
  | old_message_arrives
  | display_runs
  | line_is_damaged
  | all_is_quiet

// `places` has the place that each column marks.
data HeldLine { from: Place, to: Place, places: List<Place> }

// One connection, and the messages that are on their way along it.
data Link {
  number: Int,
  visited: Set<Size> = Set(),  // each word that the reader has ever been at on this link's display
  to_server: Deque<Text> = Deque(),
  to_display: Deque<Text> = Deque(),
}

// What a display remembers while it's disconnected.
data Memory {
  model: Model,
  finger: Place? = none,
  since_saved: List<Place> = [],
  visited: Set<Size> = Set(),
  link_number: Int = 0,
}

pub type Driver {
  hello: Text,
  book: Book,
  link: Link = Link { number: 0 },
  old_link: Link? = none,
  put_down: Memory? = none,  // the display that the reader had before this one

  // What the server has said so far, whether or not the display has heard it.
  signed_in_link: Int = -1,
  last_link_to_move: Int = 0,
  was_jump_last: Bool = false,  // No READ or OPEN has come since a jump.
  unheard_jump: Place? = none,  // where a jump has arrived, until the display gets that AT
  awaited_jump: Text? = none,   // the verb of a jump that has been found, until it arrives
  trail: List<Place> = [],      // the places that jumps have left
  pub readonly server_place: Place = Place { word: 0, cell: 0 },

  // What the display knows.
  model: Model = :tiny,
  models_asked_for: Deque<Model> = Deque(),
  view: Int = 0,
  line_count: Int = 0,
  held: Map<Int, HeldLine> = Map(),
  current: Int? = none,  // It's none until the view's first AT.
  wanted: Int = 0,
  wanted_column: Int? = none,
  is_jumping: Bool = false,       // A jump hasn't been answered yet.
  has_moved_on: Bool = false,     // The reader has moved since asking for it.
  was_found: Bool = false,        // The display has followed its FOUND.
  finger: Place? = none,          // where the reader is, going only by what they've felt
  resume_at: Place? = none,       // where the views that were asked for have to open
  since_saved: List<Place> = [],  // the last place that was called saved, and each move since
  returning: Memory? = none,      // It's kept from a reconnection until the server gives its place.
}

pub fn Driver.new(hello: Str, model: Model) -> Driver {
  var driver = Driver { hello, book: samples.book_of(samples.mixed) }
  driver.connect(Memory { model })
  driver
}

pub fn Driver.step(edit self, step: Step) {
  match step {
    :forward => @go_to(@wanted + 1, none)
    :back => @go_to(@wanted - 1, none)
    :read(number, column) => @go_to(number, column)
    :touch(column) => @go_to(@wanted, column)
    :ask_to(jump) => @ask_to(jump)
    :resize(model) => if not @is_jumping { @open(model, "") }
    :ask_for_too_narrow => @link.to_server.push_back("OPEN mixed 3 2")
    :reconnect => @connect(@memory())
    :pick_up(model) => {
      @put_down = @memory()
      @connect(Memory { model })
    }
    :swap_displays => @swap_displays()
    :server_crashes => {
      power_loss()
      start([])
      @signed_in_link = -1
      @connect(Memory { model: @model })
    }
    :server_runs => @run_server()
    :old_message_arrives => @deliver_old_message()
    :display_runs => @run_display(is_damaged: false)
    :line_is_damaged => @run_display(is_damaged: true)
    :all_is_quiet => @check_at_rest()
  }
}

// ## The reader

fn Driver.memory(self) -> Memory {
  @returning else Memory {
    model: @model,
    finger: @finger,
    since_saved: @since_saved,
    visited: @link.visited,
    link_number: @link.number,
  }
}

fn Driver.swap_displays(edit self) {
  memory = @put_down.take() else return
  @put_down = @memory()
  @connect(memory)
}

fn Driver.connect(edit self, memory: Memory) {
  ended = replace(edit @link, Link { number: @link.number + 1, visited: memory.visited })
  if ended.number == @signed_in_link { @old_link = ended }
  if @signed_in_link == -1 { @old_link = none }

  @models_asked_for.clear()
  @is_jumping = false
  @current = none
  @finger = none
  @since_saved.clear()
  @returning = if memory.finger is none { none } else { memory }
  @link.to_server.push_back(@hello)
  @open(memory.model, "")
}

// A move that's made after this is in a view that's ending, and doesn't count.
fn Driver.open(edit self, model: Model, place: Str) {
  if @models_asked_for.is_empty() { @resume_at = @finger }
  @models_asked_for.push_back(model)
  @link.to_server.push_back("OPEN mixed {model.width} {model.slots}{place}")
}

fn Driver.go_to(edit self, number: Int, column: Int?) {
  if @current is none { return }
  if @is_jumping and not @has_moved_on { @override_jump() }
  @has_moved_on = true
  @wanted = number
  @wanted_column = column
  @link.to_server.push_back("READ {@view} {number} {column.map(at => "{at}") else ""}")
  @show_wanted_line()
}

fn Driver.ask_to(edit self, jump: Jump) {
  number = @current else return
  if @is_jumping or not @held.has(number) { return }
  @is_jumping = true
  @has_moved_on = false
  @was_found = false
  @wanted = number
  @wanted_column = none
  @link.to_server.push_back(jump.request.replace("#", "{@view}"))
}

// The jump may have moved the place already, and a READ that ends in a gap wouldn't move it back.
fn Driver.override_jump(edit self) {
  number = @current else panic("it had a line to jump from")
  column = @held.get(number)?.places.find_where(place => place == @finger) else panic("it's kept")
  @link.to_server.push_back("READ {@view} {number} {column}")
}

fn Driver.show_wanted_line(edit self) {
  if @current is none { return }
  line = @held.get(@wanted) else return
  if @wanted_column is some(column) {
    @feel(line.places[min(column, line.places.size - 1)])
  } else if @current != @wanted {
    @feel(line.from)
  }

  @current = @wanted
}

fn Driver.feel(edit self, place: Place) {
  @finger = place
  if @since_saved.last() != place { @since_saved.push(place) }
  @link.visited.add(place.word)
}

// ## The server's end

fn Driver.run_server(edit self) {
  message = @link.to_server.pop_front() else return
  replies = @deliver(@link, message)
  if message == @hello { @signed_in_link = @link.number }
  expect replies.last() == "PONG"
  for reply in replies[..replies.size - 1] { @link.to_display.push_back(reply) }
}

fn Driver.deliver_old_message(edit self) {
  edit link = @old_link else return
  message = link.to_server.pop_front() else return
  number = link.number
  replies = @deliver(copy link, message)
  if number != @signed_in_link {
    expect replies == ["BYE replaced"]
    @old_link = none
  }
}

// The PING marks the end of the replies, since some messages have none.
fn Driver.deliver(edit self, link: Link, message: Str) -> List<Text> {
  answer = write_bytes("link-{link.number}", "{message}\nPING\n", 10s).bytes().utf8_lossy()
  if answer.starts_with("FOUND") { @was_jump_last = true }
  if message.cut(' ').0 is "READ" | "OPEN" { @was_jump_last = false }
  for reply in answer.lines() {
    @track_jumps(message.cut(' ').0, reply.cut(' ').0)
    at = parse_at(reply) else continue
    place = parse_place(at.place)
    expect at.is_saved
    match message.words().list() {
      ["OPEN", _, _, _] => expect place == @server_place
      ["OPEN", _, _, _, named] => {
        expect at.place == named

        // Catching up never takes the reader from a word that they reached only on another display.
        expect link.visited.has(@server_place.word)
      }
      else => {}
    }

    if place != @server_place { @last_link_to_move = link.number }
    @server_place = place
    if @was_jump_last { @unheard_jump = @server_place }
  }

  answer.lines().map(reply => copy reply)
}

// Keeps `trail` as the server's should be. No SKIP here is by chapters.
fn Driver.track_jumps(edit self, request: Str, reply: Str) {
  match (request, reply) {
    (_, "FOUND") => @awaited_jump = request
    (_, "NONE" | "OPENED") | ("READ", "AT" | "GAP") => @awaited_jump = none
    (_, "AT") => {
      jump = @awaited_jump.take()
      if jump == "FIND" { @trail.push(@server_place) }
      if jump == "BACK" { _ = @trail.pop() }
    }
    else => {}
  }
}

// ## The display's end

fn Driver.run_display(edit self, is_damaged: Bool) {
  message = @link.to_display.pop_front() else return
  match message.words().list() {
    ["WELCOME", _] | ["REFUSED", "narrow"] | ["STALE", _] | ["GAP", _, _, _, _] => {}
    ["NONE", _, _] => @is_jumping = false
    ["FOUND", _, number, column] => {
      @is_jumping = false
      if @has_moved_on { return }
      @was_found = true
      @wanted = parse_int(number)
      @wanted_column = parse_int(column)
      @show_wanted_line()
    }
    ["OPENED", view, line_count, "new" | "resumed"] => {
      @model = @models_asked_for.pop_front() else panic("no view was asked for")
      @view = parse_int(view)
      @line_count = parse_int(line_count)
      @held.clear()
      @is_jumping = false
      @was_found = false
      @current = none
      @finger = @resume_at
    }
    ["AT", ..] => @hear_at(parse_at(message) else panic("the server said {message}"))
    ["LINE", view, number, from, to, ending, cells, check] => {
      expect parse_int(view) == @view
      if is_damaged {
        if not @held.has(parse_int(number)) { @link.to_server.push_back("AGAIN {view} {number}") }
        return
      }

      @held[parse_int(number)] = @read_line(parse_place(from), parse_place(to), ending, cells)
      expect @held.size <= @model.slots and cells.char_count() <= @model.width
      @link.to_server.push_back("GOT {view} {number} {check}")
      @show_wanted_line()
    }
    ["DROP", view, number] => if @current == parse_int(number) {
      @link.to_server.push_back("KEPT {view} {number}")
    } else {
      @held.swap_remove(parse_int(number))
      @link.to_server.push_back("DROPPED {view} {number}")
    }
    else => panic("the server said {message}")
  }
}

fn Driver.hear_at(edit self, at: At) {
  @check_against_held_lines(at)
  place = parse_place(at.place)
  @since_saved.remove_range(0, @since_saved.find(place) else 0)

  // A view's first AT says where it opened. A display that has reconnected goes by the last view
  // that it asked for.
  if @current is not none {
    @note_arrival(place)
  } else if @returning is none {
    @start_reading(at)
  } else if @models_asked_for.is_empty() {
    @catch_up(at)
  }
}

fn Driver.check_against_held_lines(self, at: At) {
  // A jump never arrives at a line that the display has dropped.
  if @was_found and not @has_moved_on and @wanted == at.line { expect @held.has(@wanted) }

  if @held.get(at.line) is some(line) { expect line.places.get(at.column) == parse_place(at.place) }
}

fn Driver.note_arrival(edit self, place: Place) {
  // The reader may have moved on before a jump was answered, and never felt where it went.
  if not @since_saved.has(place) {
    @since_saved.insert(0, place)
    @link.visited.add(place.word)
  }

  if @unheard_jump == place { @unheard_jump = none }
}

// Names the reader's place, if the server's is only an earlier one from this display. Otherwise
// they read on from where the book opened.
fn Driver.catch_up(edit self, at: At) {
  memory = @returning.take() else panic("it has reconnected")
  finger = memory.finger else panic("it had a place")
  opened_at = parse_place(at.place)
  if memory.since_saved.size > 1 and memory.since_saved.any(place => place.word == opened_at.word) {
    @finger = finger
    @since_saved = memory.since_saved
    @open(@model, " {finger.word}.{finger.cell}")
    return
  }

  // No move is lost, unless the reader has since moved on another display. A jump whose AT was lost
  // looks just like that, and leaves them where it went.
  if @last_link_to_move <= memory.link_number {
    expect opened_at == finger or opened_at == @unheard_jump
  }

  @start_reading(at)
}

fn Driver.start_reading(edit self, at: At) {
  place = parse_place(at.place)
  if @finger is some(finger) { expect place == finger }
  @feel(place)
  @wanted = at.line
  @wanted_column = none
  @current = at.line
}

// Feels along a line, counting words by the blanks, and expects the book's cell at each place.
fn Driver.read_line(self, from: Place, to: Place, ending: Str, cells: Str) -> HeldLine {
  var places = List<Place>(), next = from
  for cell in (if ending == "split" { cells.trim_suffix("⠐") } else { cells }).chars {
    if cell == '\u{2800}' {
      places.push(places.last() else from)
      if next != from { next = Place { word: next.word + 1, cell: 0 } }
      continue
    }

    dots = @book.cells[@book.word_starts[next.word] + next.cell].dots
    expect "{cell}" == samples.braille([dots])
    places.push(next)
    next.cell += 1
  }

  expect to == if ending == "split" { next } else { Place { word: next.word + 1, cell: 0 } }
  HeldLine { from, to, places }
}

// Once nothing is on its way, the server has the reader's place, and the display is full of lines
// that join up around it. With four slots it has the return line too, and only that may be apart
// from the rest.
fn Driver.check_at_rest(edit self) {
  for _ in 0..10_000 {
    if @link.to_server.is_empty() and @link.to_display.is_empty() { break }
    @run_server()
    @run_display(is_damaged: false)
  }

  expect @link.to_server.is_empty() and @link.to_display.is_empty()
  expect @finger == @server_place
  if 0 <= @wanted < @line_count { expect @current == @wanted }
  expect @current is some(number) and @held.get(number)?.places.has(@server_place) == true

  var numbers = @held.keys().sorted()
  expect numbers.size == min(@model.slots, @line_count)
  if @model.slots >= 4 and @trail.last() is some(left) {
    at = numbers.find_where(number => @held.get(number)?.places.has(left) == true)
      else panic("the return line isn't held")
    is_apart = [numbers[at] - 1, numbers[at] + 1].all(number => not @held.has(number))
    if is_apart and @current != numbers[at] { numbers.remove(at) }
  }

  for at in 1..numbers.size {
    expect @held.get(numbers[at])?.from == @held.get(numbers[at - 1])?.to
  }
}
