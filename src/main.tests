// Starting the server, and refusing to. What it does once it's running is tested in scenes/.
import server/scenarios

with scenarios

test "the server doesn't start with a table that it can't use" {
  files: List<(Str, [u8])> = [("bad.table", "anywhere a 1\nanywhere b 9"), ("books/a.txt", "a")]
  scenarios.run(
    main,
    autostart: false,
    settings: ["READERS=ann:0123456789abcdef"],
    files: files,
    () => {
      for (file, message) in [("bad.table", "line 2: write dots"), ("no.table", "can't read")] {
        since = scenarios.checkpoint()
        run = scenarios.start_command("--listen 127.0.0.1:8090 --table {file} --books books")
        expect run.wait_for_exit(1s) == 2
        expect since.was_logged(message)
      }
    },
  )
}
