// Generated books, whose reports are compared with those of the slow model.

import server/scenarios { run_command, write_file }
import ../main { with_tool, write_raw }
import ../model { Job, Outcome, Track }
import ../pcm { Depth }
import ../wav_files { Header, chunk, riff }

// A take is 43 samples: speech, one peak, and a pause that may start anywhere. About one in
// sixteen is blank instead. Padding replaces up to 21 samples at each end, and any of the pause's
// nine samples may be muted.
data Take { speech: u8, peak: u8, noise: u8, pause_at: u8, padding: (u8, u8)?, muted: [Bool; 9]? }
type Takes = List<Take> where 1 <= it.size <= 4
type SmallWindow = Int where 1 <= it <= 9

// Each size is a share of full scale, so that books pass and fail at every depth.
fn Take.samples(self, bits: Int) -> List<Int> {
  List.filled_by(43, i => {
    is_padding = @padding is some((head, tail)) and (i < head % 22 or i >= 43 - tail % 22)
    size = if @speech % 16 == 15 or is_padding {
      0
    } else if 0 <= i - @pause_at % 35 < 9 {
      is_muted = @muted is some(muted) and muted[i - @pause_at % 35]
      if is_muted { 0 } else { Int(@noise) * (1 + i % 3) / 2 }
    } else if i == 40 {
      100 * Int(@peak)
    } else {
      3000 + 8 * Int(@speech)
    }

    (if i % 2 == 0 { size } else { -size }) * (1 << bits) / 65_536
  })
}

// A WAV file. It's mono if it has no right channel.
data Export {
  left: Take,
  right: Take?,
  depth: Depth,
  rate: SmallRate,
  is_extensible: Bool,
  tags: List<u8>,
}

type Exports = List<Export> where 1 <= it.size <= 3
type SmallRate = Int where 1 <= it <= 18  // So the usual window has up to nine samples.

fn Export.tracks(self, name: Str, skips_padding: Bool = false) -> List<Track> {
  bits = 8 * @depth.bytes
  left = Track {
    name,
    samples: @left.samples(bits),
    bits,
    rate: @rate,
    window: (@rate + 1) / 2,
    skips_padding,
  }

  right = @right else return [left]
  [
    Track { ..left, name: "{name} (left)" },
    Track { ..left, name: "{name} (right)", samples: right.samples(bits) },
  ]
}

fn Export.file(self) -> List<u8> {
  (channels, bits) = (@tracks("").map(track => track.samples), 8 * @depth.bytes)
  header = Header { channels: channels.size, rate: @rate, bits, is_extensible: @is_extensible }
  tags = chunk("LIST", @tags)
  riff(tags + header.chunk() + tags + chunk("data", header.sound(channels)) + tags)
}

fn limits_near_usual(nudges: [u8; 4]) -> List<Int> {
  [
    -2500 + Int(nudges[0]),
    -1800 - Int(nudges[1]),
    -1400 + 4 * Int(nudges[2]),
    -3800 - 4 * Int(nudges[3]),
  ]
}

// Runs the command with the job's limits, on files that have been written.
fn run_job(job: Job, options_and_files: Str) -> Outcome {
  var arguments = copy options_and_files
  for index, option in ["--min-rms", "--max-rms", "--max-peak", "--max-noise"] {
    arguments.add(" {option} {(F64(job.limits[index]) / 100.0).to_fixed(2)}")
  }

  if job.chapters[0].skips_padding { arguments.add(" --skip-padding") }
  result = run_command(arguments)
  lines = result.stdout.lines().map(line => line.words().list().join(" "))
  Outcome { exit_code: result.exit_code, lines, stderr: result.stderr }
}

test "the whole report agrees with the model" (
  takes: Takes,
  window: SmallWindow,
  rate_less_one: u8,
  nudges: [u8; 4],
) with scenarios {
  (bits, rate, skips_padding) = (each(8, 16, 24, 32), 1 + Int(rate_less_one), each(false, true))
  chapters = List.filled_by(takes.size, i => Track {
    name: "take{i}",
    samples: takes[i].samples(bits),
    bits,
    rate,
    window,
    skips_padding,
  })

  job = Job { chapters, limits: limits_near_usual(nudges) }

  with_tool(() => {
    var arguments = "--rate {rate} --bits {bits} --window {window * 1000 / rate}ms"
    for track in chapters {
      write_raw(track.name, track.samples, bits)
      arguments.add(" {track.name}")
    }

    expect run_job(job, arguments) == job.outcome()
  })
}

test "the report agrees with the model wherever a chapter's zeros are" with scenarios {
  (window, skips_padding) = (each(1..=5), each(false, true))
  with_tool(() => {
    // This tries every list of six samples that's made of 0 and 1.
    for digits in 0..64 {
      samples = List.filled_by(6, at => (digits >> at) % 2)
      track = Track { name: "one", samples, bits: 8, rate: 1, window, skips_padding }
      job = Job { chapters: [track], limits: [-2300, -1800, -300, -2000] }
      write_raw("one", samples, bits: 8)
      expect run_job(job, "--rate 1 --bits 8 --window {window}s one") == job.outcome()
    }
  })
}

test "the report on a book of WAVs agrees with the model" (exports: Exports, nudges: [u8; 4])
    with scenarios {
  skips_padding = each(false, true)
  with_tool(() => {
    var job = Job { chapters: [], limits: limits_near_usual(nudges) }, files = ""
    for index, export in exports {
      write_file("take{index}", export.file())
      job.chapters.append(export.tracks("take{index}", skips_padding))
      files.add(" take{index}")
    }

    expect run_job(job, files) == job.outcome()
  })
}
