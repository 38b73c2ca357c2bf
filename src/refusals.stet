// Why a file is refused, and the words for each reason.

import ./formats { OtherFormat }
import ./pcm { Depth }
import ./timing { SampleRate }
import ./wav { Fault }

// The options that a raw chapter may lack.
pub table Missing | options: LogLine {
  rate            | "--rate"
  bits            | "--bits"
  both            | "--rate and --bits"
}

// The reasons why a file that could be read can't be measured.
pub type Unusable =
  | other_format(OtherFormat)
  | bad_wav(Fault)
  | other_rate(SampleRate)
  | other_depth(Depth)
  | needs(Missing)
  | partial_sample
  | too_short
  | too_padded

pub table Unusable.message(self) -> LogLine {
  :other_format(format) => "this is {format.with_article} file, and its header would be measured as sound"
  :bad_wav(fault)       => "this WAV file is {fault.word}: {fault.detail}"
  :other_rate(rate)     => "this WAV file's rate is {rate} Hz, which isn't what --rate says"
  :other_depth(depth)   => "this WAV file's samples have {8 * depth.bytes} bits, which isn't what --bits says"
  :needs(missing)       => "this isn't a WAV file, and raw audio needs {missing.options}"
  :partial_sample       => "the file ends partway through a sample. Is --bits right?"
  :too_short            => "the file is shorter than the --window that noise is measured over"
  :too_padded           => "the sound between a channel's padding is shorter than the --window that noise is measured over"
}
