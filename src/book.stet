// Reads the files that were named, as one book.

import cli
import io
import ./audio_file
import ./channel { Channels }
import ./chapter { Chapter, chapters_of, is_chapter_of }
import ./gains
import ./limits { Gain, Limits }
import ./measuring { Settings }
import ./refusals { Refusal, Unusable }
import ./version { Changed, Version }

// Says that `book` is every channel of these files, in order. `readings` has each file's channels.
pub spec fn is_book_of(book: [Chapter], files: [cli.File], settings: Settings) -> Bool {
  any readings: List<Channels> {
    are_readings_of(readings, files, settings) and lists_channels(book, files, readings)
  }
}

spec fn are_readings_of(readings: [Channels], files: [cli.File], settings: Settings) -> Bool {
  readings.size == files.size
    and every index, channels in readings { is_reading_of(channels, files[index], settings) }
}

// Says that these are the measurements of this file, if it held still.
spec fn is_reading_of(channels: Channels, file: cli.File, settings: Settings) -> Bool {
  measuring.are_measured(channels, settings) and every contents: List<u8> {
    if io.holds(file.path().display(), contents) {
      audio_file.problem_with(file.path().display().bytes, contents, settings) is none
        and audio_file.are_channels_of(channels, contents, settings)
    }
  }
}

// Says that `book` has a chapter for each channel of each reading, in order, named for its file.
spec fn lists_channels(book: [Chapter], files: [cli.File], readings: [Channels]) -> Bool {
  readings.size == files.size
    and book.size == channel_count(readings)
    and every index, channels in readings {
      first = channel_count(readings[..index])
      first + channels.size <= book.size and every channel in 0..channels.size {
        is_chapter_of(book[first + channel], "{files[index]}", channels, channel)
      }
    }
}

spec fn channel_count(readings: [Channels]) -> Int {
  claim result >= 0

  readings.sum(channels => channels.size)
}

// A gain that passes for the book passes in every channel of every file.
pub proof fn no_channel_is_left_out(
  book: [Chapter],
  files: [cli.File],
  readings: [Channels],
  limits: Limits,
  gain: Gain,
) {
  require lists_channels(book, files, readings), gains.passes(book, limits, gain)
  claim every channels in readings {
    every measured in channels { gains.passes([Chapter { name: "", measured }], limits, gain) }
  }
}

pub spec fn was_file_refused() -> Bool {
  audio_file.read failed _ or version.of failed _ or version.confirm failed _
}

// Measures every file, or fails with the first that's refused.
pub fn read_book(files: [cli.File], settings: Settings) -> List<Chapter> {
  claim fails == was_file_refused()
  claim if succeeds { is_book_of(result, files, settings) }

  // Each file's version is noted before it's read, and confirmed once all the reading is over.
  claim before audio_file.read(path, _) {
    version.of(path) returned _ and version.confirm never called
  }

  claim if succeeds {
    every file in files { version.confirm(file.path(), _) returned _ }
  }

  // The check comes last, since one chapter may change while a later one is being read.
  (book, versions) = measure_files(files, settings)
  confirm_unchanged(files, versions)
  book
}

// Returns the book, and the version that each file had before it was read.
fn measure_files(files: [cli.File], settings: Settings) -> (List<Chapter>, List<Version>) {
  claim fails == was_file_refused()
  claim if succeeds {
    is_book_of(result.0, files, settings) and result.1.size == files.size
  }

  var book = List<Chapter>(), versions = List<Version>()
  spec var readings = List<Channels>()
  for index, file in files {
    invariant not was_file_refused()  // The first refusal ends the loop.
    invariant are_readings_of(readings, files[..index], settings)
    invariant lists_channels(book, files[..index], readings)

    {
      versions.push(version.of(file.path()))
      channels = audio_file.read(file.path(), settings)
      book.append(chapters_of("{file}", channels))
      spec readings = readings + [channels]
    } catch e {
      match e {
        Unusable(problem) => fail Refusal { file, reason: :unusable(problem) }
        io.Error(cause) => fail Refusal { file, reason: :unreadable(cause.reason) }
      }
    }
  }

  (book, versions)
}

fn confirm_unchanged(files: [cli.File], versions: [Version]) {
  require versions.size == files.size
  claim fails == was_file_refused()

  for index, file in files {
    invariant not was_file_refused()  // The first refusal ends the loop.

    version.confirm(file.path(), versions[index]) catch e {
      match e {
        Changed(_) => fail Refusal { file, reason: :changed }
        io.Error(cause) => fail Refusal { file, reason: :unreadable(cause.reason) }
      }
    }
  }
}
