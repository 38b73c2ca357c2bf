// Why a file is refused, and the words for each reason.

import cli
import system { FsError }
import ./formats { OtherFormat }
import ./pcm { Depth }
import ./timing { SampleRate }
import ./wav { Fault }

// A file that stops the run.
pub data Refusal { file: cli.File, reason: Reason }

pub fn Refusal.message(self) -> LogLine { "{@file}: {@reason.message()}" }

pub type Reason = unreadable(FsError) | unusable(Unusable) | changed

table Reason.message(self) -> LogLine {
  :unreadable(:not_file) => "this is not a regular file. Save the chapter to a file first"
  :unreadable(cause)     => "{cause}"
  :unusable(problem)     => problem.message()
  :changed               => "the file changed while the book was being measured"
}

// The options that a raw chapter may lack.
pub table Missing | options: LogLine {
  rate            | "--rate"
  bits            | "--bits"
  both            | "--rate and --bits"
}

// The reasons why a file that could be read can't be measured.
pub type Unusable =
  | other_format(OtherFormat)
  | bad_wav(Fault)
  | other_rate(SampleRate)
  | other_depth(Depth)
  | needs(Missing)
  | partial_sample
  | too_short
  | too_padded

table Unusable.message(self) -> LogLine {
  :other_format(format) => "this is {format.with_article} file, and its header would be measured as sound"
  :bad_wav(fault)       => "this WAV file is {fault.word}: {fault.detail}"
  :other_rate(rate)     => "this WAV file's rate is {rate} Hz, which isn't what --rate says"
  :other_depth(depth)   => "this WAV file's samples have {8 * depth.bytes} bits, which isn't what --bits says"
  :needs(missing)       => "this isn't a WAV file, and raw audio needs {missing.options}"
  :partial_sample       => "the file ends partway through a sample. Is --bits right?"
  :too_short            => "the file is shorter than the --window that noise is measured over"
  :too_padded           => "the sound between a channel's padding is shorter than the --window that noise is measured over"
}
