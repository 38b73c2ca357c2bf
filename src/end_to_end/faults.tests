// A disk that fails, output that's lost, and a chapter that changes during the run.

import file_details
import io
import sim
import system { FakeDisk, FakeEnv, FakeLog, FakeStdin, FakeStdout }
import server/scenarios { CommandResult, main_host, write_file }
import ../main { check, raw_16_bit, refusal, run_main, with_tool }
import ../wav_files { Header, chunk, riff }

// Returns a file with these samples, in the usual format. A WAV has a chunk after its sound.
fn stored(samples: [u8], is_wav: Bool) -> List<u8> {
  if not is_wav { return samples }
  riff(Header { rate: 10 }.chunk() + chunk("data", samples) + chunk("LIST", "tags"))
}

// Runs main on two chapters that conflict, though each passes by itself, and that each take several
// reads. The disk's calls with these numbers fail.
fn check_with_faults(
  failing_calls: List<Int> = [],
  loses_output: Bool = false,
  is_wav: Bool = false,
) -> CommandResult {
  var disk = FakeDisk.new(), env = FakeEnv.new(), stdout = FakeStdout.new(), log = FakeLog.new()
  disk.files["soft"] = stored(List.filled(10, u8(0)) + List.filled(20_000, u8(5)), is_wav)
  disk.files["loud"] = stored(List.filled(10, u8(0)) + List.filled(20_000, u8(50)), is_wav)
  disk.failing_calls = failing_calls
  env.arguments = "{raw_16_bit} soft loud".words().map(word => copy word)
  stdout.lost = loses_output

  exit_code = with Fs, Disk, FileInfo, FileControl = edit disk,
      Env = edit env,
      Stdin = FakeStdin.new(""),
      Stdout, Console = edit stdout,
      Log = edit log {
    run_main()
  }

  stderr = log.lines.map(line => "{line}\n").join("")
  CommandResult { exit_code, stdout: stdout.out.utf8_lossy(), stderr }
}

// A chapter that passes as it is, and takes several reads.
fn long_chapter() -> List<u8> { List.filled(10, u8(0)) + List.filled(30_000, u8(12)) }

// One sample at full scale, which is too high a peak for any gain that suits `long_chapter`.
const click: [u8] = [0xff, 0x7f]

// What another program may do to a chapter.
type Change = append | overwrite | shorten | replace | remove | replace_with_pipe

fn Change.apply(self, name: Str, is_wav: Bool) {
  clicked = stored(concat([click, long_chapter()[2..]]), is_wav)
  match self {
    :append => io.open_to_write("./{name}").add(click)
    :overwrite => io.open_to_write("./{name}").write_at(if is_wav { 44 } else { 0 }, click)
    :shorten => io.open_to_write("./{name}").resize(20_000)
    :replace => io.save("./{name}", clicked)
    :remove => io.remove("./{name}")
    :replace_with_pipe => {
      file_details.make_pipe("pipe", 0o600)
      io.rename("pipe", "./{name}")
    }
  }
}

test "a disk that fails at any point gives no verdict, and a WAV isn't blamed for it" {
  is_wav = each(false, true)
  whole = check_with_faults(is_wav: is_wav)
  expect whole.exit_code == 1 and whole == check_with_faults()

  // Each file is read, and then each is checked for changes. The later calls here are never made,
  // so those runs are whole. So is one where the library can't see a file's kind before it opens
  // it, since it looks again afterward.
  var outcomes =
    List.filled_by(50, call => check_with_faults(failing_calls: [call], is_wav: is_wav))
  outcomes.dedup()
  expect outcomes == [
    refusal("soft: the system reported an error"),
    whole,
    refusal("soft: the system reported an error"),
    refusal("loud: the system reported an error"),
    whole,
    refusal("loud: the system reported an error"),
    refusal("soft: the system reported an error"),
    refusal("loud: the system reported an error"),
    whole,
  ]
}

test "a report that can't be written has its own exit code" {
  expect check_with_faults(loses_output: true) == CommandResult {
    exit_code: 3,
    stderr: "levelcheck: the report is incomplete: \"standard output\": the system reported an error\n",
  }
}

test "a chapter that's still being exported gets no verdict" with scenarios {
  with_tool(() => {
    write_file("one", long_chapter())
    (result, _) = sim.pause_at_file_operation(
      6,  // This is partway through the file.
      1m,
      () => check("one", raw_16_bit),
      _ => main_host().edit_disk(disk => disk.write_file("one", long_chapter() + click)),
    )

    expect result == refusal("one: the file changed while the book was being measured")
  })
}

test "a verdict is never on a chapter that changed while the book was being read" with scenarios {
  (name, change, is_wav) = (each("one", "two"), each(Change.all), each(false, true))
  with_tool(() => {
    var changed_runs = 0
    for operation in 1..=50 {
      for file in ["one", "two"] {
        io.remove("./{file}")  // It may be a pipe by now.
        write_file(file, stored(long_chapter(), is_wav))
      }

      (result, was_changed) = sim.pause_at_file_operation(
        operation,
        1m,
        () => check("one two", raw_16_bit),
        _ => {
          is_reading = main_host().edit_disk(disk => disk.open_count() > 0)
          if is_reading { change.apply(name, is_wav) }
          is_reading
        },
      )

      if operation == 50 { expect was_changed is none }  // So no operation was left out.
      if was_changed == true {
        changed_runs += 1
        if result.exit_code == 2 {
          expect result.stdout == "" and result.stderr.starts_with("levelcheck: {name}: ")
          continue
        }
      }

      // Any other result is the one that the files give now that they're still.
      expect result == check("one two", raw_16_bit)
    }

    expect changed_runs > 0
  })
}
