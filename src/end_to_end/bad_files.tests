// Files that are missing, aren't regular or can't be measured.

import file_details
import server/scenarios { write_file }
import ../main {
  check, not_regular, other_format, raw_16_bit, refusal, verdict, with_tool, write_raw, write_wav,
}
import ../sounds { encode, narration, phrase, spoken }
import ../wav_files { Header, chunk, riff }

test "a file that can't be measured stops the run, and nothing is reported" with scenarios {
  with_tool(() => {
    write_raw("one", narration(speech: 3000, peak: 12_000, noise: 10))
    write_file("odd", "fifteen bytes..")
    write_file("empty", "")
    write_file("wav", "RIFF....WAVEfmt ")

    expect check("one missing", raw_16_bit) == refusal("missing: no such file or folder")
    expect check("one odd", raw_16_bit)
      == refusal("odd: the file ends partway through a sample. Is --bits right?")
    expect check("one empty", raw_16_bit)
      == refusal("empty: the file is shorter than the --window that noise is measured over")
    expect check("one wav", raw_16_bit)
      == refusal("wav: this WAV file is incomplete: its length isn't what its header says")
  })
}

test "a file with several faults is refused for the first" with scenarios {
  with_tool(() => {
    // This is also shorter than the window.
    write_file("odd.raw", "abc")
    expect check("--rate 8 --bits 16 odd.raw")
      == refusal("odd.raw: the file ends partway through a sample. Is --bits right?")

    // This is also in floating point.
    data_chunk = chunk("data", encode(phrase()))
    write_file("one.wav", riff(data_chunk + Header { format: 3, bits: 32 }.chunk()))
    expect check("one.wav") == refusal(
      "one.wav: this WAV file is damaged: it needs just one fmt chunk and, later, just one data chunk"
    )
  })
}

test "a bad file stops the run wherever it's named, and the first is reported" with scenarios {
  with_tool(() => {
    write_raw("one", narration(speech: 3000, peak: 12_000, noise: 10))
    write_file("folder/one", "")
    write_file("odd", "fifteen bytes..")

    for files in ["folder one one", "one folder one", "one one folder", "one folder odd"] {
      expect check(files, raw_16_bit) == refusal("folder: it's a folder")
    }
  })
}

test "with no --rate or --bits, a bad file is refused for the same reason" with scenarios {
  with_tool(() => {
    write_wav("one.wav", [spoken(2048, 12, 6)])
    write_wav("fast.wav", [spoken(2048, 12, 6)], rate: 0xffff_ffff)
    write_file("flac", "fLaC")
    too_short = "the file is shorter than the --window that noise is measured over"

    expect check("one.wav flac") == other_format("flac", "a FLAC")
    expect check("one.wav /dev/null") == not_regular("/dev/null")
    expect check("one.wav missing") == refusal("missing: no such file or folder")
    expect check("--window 2.001s one.wav") == refusal("one.wav: {too_short}")
    expect check("--window 1000000h fast.wav") == refusal("fast.wav: {too_short}")
  })
}

test "a pipe or a device is refused wherever it's named, and so is a link to one" with scenarios {
  name = each("pipe", "pipe_link", "/dev/audio", "device_link", "/dev/null")
  with_tool(() => {
    write_raw("one", narration(speech: 3000, peak: 12_000, noise: 10))
    write_raw("/dev/audio", narration(speech: 3000, peak: 12_000, noise: 10))
    file_details.make_pipe("pipe", 0o600)
    file_details.make_symlink("pipe", "pipe_link")
    file_details.make_symlink("/dev/audio", "device_link")

    for files in ["{name}", "{name} one", "one {name}", "one {name} missing"] {
      expect check(files, raw_16_bit) == not_regular(name)
    }

    expect check("missing {name}", raw_16_bit) == refusal("missing: no such file or folder")
  })
}

test "a link is taken for what it leads to" with scenarios {
  with_tool(() => {
    write_raw("folder/one", narration(speech: 3000, peak: 12_000, noise: 10))
    file_details.make_symlink("folder/one", "to_file")
    file_details.make_symlink("folder", "to_folder")
    file_details.make_symlink("missing", "to_nothing")

    expect verdict(check("to_file", raw_16_bit)) == verdict(check("folder/one", raw_16_bit))
    expect check("to_folder", raw_16_bit) == refusal("to_folder: it's a folder")
    expect check("to_nothing", raw_16_bit) == refusal("to_nothing: no such file or folder")
  })
}
