// Reading on while the disk is full or failing, and what becomes of a place that isn't saved.
import tasks
import server/scenarios { close, kill, power_loss, send_sigterm, set_disk_fault, start, wait }
import ./harness {
  ann, bo, open_on, read_to_word_15, Reader, resumed_place, send, settle, sign_in, with_server,
}
import ./replies { At, final_at, numbers_sent }

with scenarios

test "a full disk doesn't stop the reader, who is told that their place isn't saved" {
  with_server(() => {
    read_to_word_15("desk")
    set_disk_fault(:full)
    expect resumed_place("pocket") == "15.1"
    expect settle("pocket", "READ 1 4") == "AT 1 4 0 19.0 unsaved"
    expect settle("pocket", "OPEN cabs 9 3") == "OPENED 2 20 resumed\nAT 2 9 4 19.0 unsaved"

    set_disk_fault(:ok)
    wait(10s)
    expect settle("pocket", "READ 2 9") == "AT 2 9 4 19.0 saved"
  })
}

test "a place isn't called saved while a failed write may have replaced it" {
  with_server(() => {
    read_to_word_15("desk")
    set_disk_fault(:error)
    expect settle("desk", "READ 1 7 0") == "AT 1 7 0 14.0 unsaved"
    expect settle("desk", "READ 1 7 5") == "AT 1 7 5 15.1 unsaved"
    expect settle("desk", "OPEN cabs 20 3") == "OPENED 2 9 resumed\nAT 2 3 5 15.1 unsaved"

    set_disk_fault(:ok)
    wait(10s)
    expect settle("desk", "OPEN cabs 9 3") == "OPENED 3 20 resumed\nAT 3 7 5 15.1 saved"
  })
}

// Ann is saved at word 4, reads on to word 30 once the disk is full, and picks up "pocket".
fn read_on_a_full_disk(fault: scenarios.DiskFault = :full) {
  _ = open_on("desk")
  expect settle("desk", "READ 1 2").ends_with("AT 1 2 0 4.0 saved")
  set_disk_fault(fault)
  expect settle("desk", "READ 1 15").ends_with("AT 1 15 0 30.0 unsaved")
  expect open_on("pocket") == "OPENED 1 20 resumed\nAT 1 15 0 30.0 unsaved"
}

fn open_after_a_kill() -> Text {
  kill()
  start([])
  open_on("later")
}

test "another display opens at a place that the disk had no room for" {
  with_server(() => {
    read_on_a_full_disk()
    sign_in("other", bo)
    expect settle("other", "OPEN cabs 9 3") == "OPENED 1 20 new\nAT 1 0 2 0.0 unsaved"
    expect open_after_a_kill() == "OPENED 1 20 resumed\nAT 1 2 0 4.0 saved"
  })
}

test "an unsaved place is stored once there's room, with no display connected" {
  with_server(() => {
    read_on_a_full_disk(each(scenarios.DiskFault.full, :error))
    close("pocket")
    wait(each(0s, 1h))
    set_disk_fault(:ok)
    wait(30s)
    expect open_after_a_kill() == "OPENED 1 20 resumed\nAT 1 15 0 30.0 saved"
  })
}

// A store that was opened on a full disk takes no change until it has copied its rows, and waits
// as long as 32 seconds between its tries at that.
const wait_after_a_full_start = 35s

test "an unsaved place is stored even by a server that was started on a full disk" {
  with_server(() => {
    read_on_a_full_disk()
    _ = open_after_a_kill()
    expect settle("later", "READ 1 9").ends_with("AT 1 9 0 18.0 unsaved")
    close("later")
    wait(each(1s, 40s, 100s, 5m, 1h))
    set_disk_fault(:ok)
    wait(wait_after_a_full_start)
    expect open_after_a_kill() == "OPENED 1 20 resumed\nAT 1 9 0 18.0 saved"
  })
}

test "an unsaved place is stored if the server is stopped as soon as there's room" {
  with_server(() => {
    read_on_a_full_disk()
    set_disk_fault(:ok)
    send_sigterm()
    start([])
    expect open_on("later") == "OPENED 1 20 resumed\nAT 1 15 0 30.0 saved"
  })
}

test "an unsaved place doesn't replace one that the reader has moved to since" {
  with_server(() => {
    read_on_a_full_disk()
    set_disk_fault(:ok)
    _ = settle("pocket", "READ 1 3")
    wait(30s)
    expect open_after_a_kill() == "OPENED 1 20 resumed\nAT 1 3 0 6.0 saved"
  })
}

test "the next display is stocked for how the reader was reading on a full disk" {
  with_server(() => {
    read_on_a_full_disk()
    for number in reverse 3..=19 { _ = settle("pocket", "READ 1 {number}") }
    sign_in("later")
    expect numbers_sent(send("later", "OPEN cabs 9 5")) == "3 4 2 1 0"
  })
}

test "readers who change displays at once on a full disk each keep their place" {
  with_server(() => {
    set_disk_fault(:full)
    simulate(only: [], () => {
      _ = tasks.map([ann, bo], hello => {
        for line in 0..3 {
          connection = "{hello}-{line}"
          sign_in(connection, hello)
          opened = final_at(settle(connection, "OPEN cabs 9 3"))
          expect opened.line == line and not opened.is_saved
          moved = final_at(settle(connection, "READ 1 {line + 1}"))
          expect moved.line == line + 1 and not moved.is_saved
        }
      })
    })
  })
}

// ## Any order of events

type Volume = cabs | dabs
type EarlyLine = Int where 0 <= it <= 3

type DiskEvent =
  | disk_fills
  | disk_gets_room
  | half_a_minute_passes
  | power_fails
  | pick_up(Reader, Volume)
  | open(Reader, Volume)
  | move(Reader, EarlyLine)

type DiskEvents = List<DiskEvent> where it.size <= 16

// The line that a reader last moved to in one book, and those that a crash may leave them on.
data Progress { line: Int = 0, after_a_crash: List<Int> = [0] }

// A reader's connection, and what's open on it.
data Seat { connection: Text, view: Int, volume: Volume }

type Household {
  is_disk_full: Bool = false,
  was_started_full: Bool = false,
  sign_ins: Int = 0,
  seats: Map<Reader, Seat> = Map(),
  progress: Map<(Reader, Volume), Progress> = Map(),
}

fn Household.expect_latest_place(edit self, reader: Reader, volume: Volume, reply: Str) {
  edit known = @progress.get_or_insert((reader, volume), Progress {})
  At { line, is_saved, .. } = final_at(reply)
  expect line == known.line
  if not @is_disk_full { known.after_a_crash.push(line) }
  if is_saved {
    expect known.after_a_crash.has(line)
    known.after_a_crash = [line]
  }
}

fn Household.pick_up(edit self, reader: Reader) {
  @sign_ins += 1
  @seats[reader] = Seat { connection: "display-{@sign_ins}", view: 0, volume: :cabs }
  sign_in("display-{@sign_ins}", reader.hello())
}

fn Household.open(edit self, reader: Reader, volume: Volume) -> Text {
  edit seat = @seats.get(reader) else panic("they've signed in")
  seat.view += 1
  seat.volume = volume
  settle(seat.connection, "OPEN {volume.name} 9 4")
}

fn Household.restart(edit self) {
  start([])
  @was_started_full = @is_disk_full
  for reader in Reader.all {
    @pick_up(reader)
    for volume in Volume.all {
      line = final_at(@open(reader, volume)).line
      expect (@progress.get((reader, volume)) else Progress {}).after_a_crash.has(line)
      @progress[(reader, volume)] = Progress { line, after_a_crash: [line] }
    }
  }
}

fn Household.follow(edit self, event: DiskEvent) {
  match event {
    :disk_fills => {
      set_disk_fault(:full, optional: true)
      @is_disk_full = true
    }
    :disk_gets_room => {
      set_disk_fault(:ok)
      @is_disk_full = false
      for _, edit known in @progress { known.after_a_crash.push(known.line) }
    }
    :half_a_minute_passes => {
      wait(if @was_started_full { wait_after_a_full_start } else { 30s })
      if @is_disk_full { return }
      for _, edit known in @progress { known.after_a_crash = [known.line] }
    }
    :power_fails => {
      power_loss()
      @restart()
    }
    :pick_up(reader, volume) => {
      @pick_up(reader)
      @follow(:open(reader, volume))
    }
    :open(reader, volume) => @expect_latest_place(reader, volume, @open(reader, volume))
    :move(reader, line) => {
      Seat { connection, view, volume } = copy (@seats.get(reader) else panic("they've signed in"))
      @progress.get_or_insert((reader, volume), Progress {}).line = line
      @expect_latest_place(reader, volume, settle(connection, "READ {view} {line}"))
    }
  }
}

test "however the disk fills and empties, only a crash takes a reader back" (events: DiskEvents) {
  with_server(() => {
    var household = Household {}
    household.restart()
    ending = [DiskEvent.disk_gets_room, :half_a_minute_passes, :power_fails]
    for event in [DiskEvent.disk_fills] + events + ending { household.follow(event) }
  })
}
