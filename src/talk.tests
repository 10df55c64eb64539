// Work takes no time in a scene, so this server keeps its previews waiting, as a busy one would.
import server/scenarios { write_bytes }

fn serve_slowly(delay: Duration) -> u8 {
  with Shared = library.new() {
    _ = listener.serve(
      "127.0.0.1",
      scenarios.port,
      options,
      _ => {},
      connection => with Calls = calls.new() {
        tasks.cancel_when(
          () => converse(edit connection),
          () => {
            if tasks.sleep(delay) is :woke { calls.run_all() }
          },
        )
      },
      send_goodbye,
    )
  }

  0
}

const put_code: Str = `{"id":1,"call":"put_code","name":"harbor","sections":[{"label":"7"}]}`

const put_bill: Str =
  `{"id":2,"call":"put_bill","name":"HB1","instructions":[{"op":"repeal","target":{"cite":"7"}}]}`

const preview_bill: Str = `{"id":3,"call":"preview_bill","code":"harbor","bill":"HB1"}`

test "a client that awaits a preview is never closed as idle" with scenarios {
  delay = each(70s, 5m)
  previews = each(1, max_open + 1)
  scenarios.run(
    () => serve_slowly(delay),
    () => {
      _ = write_bytes("a", "{put_code}\n{put_bill}\n", 1s)
      silence = write_bytes("a", "{preview_bill}\n".repeat(previews), delay - 5s)
      expect silence.bytes().is_empty() and not silence.is_closed()

      replies = write_bytes("a", "", 10s).bytes().utf8_lossy()
      expect replies.count(`{"event":"section","id":3,"section":"7"`) == previews
      expect replies.count(`{"event":"done","id":3}`) == previews

      // Its minute of silence only begins now.
      expect not write_bytes("a", "", 55s).is_closed()
      expect write_bytes("a", "", 10s).is_closed()
    },
  )
}
