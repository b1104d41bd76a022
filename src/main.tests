// Starting the server, and refusing to. What it does once it's running is tested in scenes/.
import server/scenarios { checkpoint, start, start_command }
import ./samples
import ./scenes/harness { read_to_word_15, settle, with_server }

with scenarios

// Runs a server that has to exit without listening, and returns its exit code.
fn exit_code_with(table_file: Str, books: Str) -> Int? {
  server = start_command("--listen 127.0.0.1:8091 --table {table_file} --books {books}")
  code = server.wait_for_exit(1s)
  expect not server.stdout().contains("listening")
  code
}

fn with_no_server(settings: [Str], scenario: fn()) {
  files: List<(Str, [u8])> = [
    ("english.table", samples.english_text),
    ("bad.table", "anywhere a 1\nanywhere b 9"),
    ("books/a.txt", "a"),
  ]

  scenarios.run(main, autostart: false, settings: settings, files: files, scenario)
}

const readers = "READERS=ann:0123456789abcdef"

test "the server doesn't start with a table that it can't use" {
  with_no_server([readers], () => {
    for (file, message) in [("bad.table", "line 2: write dots"), ("no.table", "can't read")] {
      since = checkpoint()
      expect exit_code_with(file, "books") == 2
      expect since.was_logged(message)
    }
  })
}

test "the server doesn't start with no readers" {
  with_no_server([], () => {
    since = checkpoint()
    expect exit_code_with("english.table", "books") == 2
    expect since.was_logged("READERS")
  })
}

test "the server doesn't start with no folder of books" {
  with_no_server([readers], () => {
    since = checkpoint()
    expect exit_code_with("english.table", "nowhere") == 2
    expect since.was_logged("can't list the books")
  })
}

test "a second server doesn't start on the same data, and the first goes on saving" {
  with_server(() => {
    read_to_word_15("desk")
    expect exit_code_with("english.table", "books") == 3
    expect settle("desk", "READ 1 8") == "AT 1 8 0 16.0 saved"
  })
}

test "a book that's empty or has a space in its name is logged, and the server starts" {
  with_server(() => {
    since = checkpoint()
    start([])
    expect since.output().contains("listening")
    for file in ["two words.txt", "empty.txt"] {
      expect since.log_lines().any(line => line.contains("left out") and line.contains(file))
    }
  })
}
