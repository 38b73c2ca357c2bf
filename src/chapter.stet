// A chapter is a measured channel with a name. It's what the limits judge and the report shows, and
// a *book* is a list of them.

import ./channel { Channel, Channels }

pub data Chapter { name: Text, measured: Channel }

// Says that `chapter` is the channel at `index`, of those in the file with this name.
pub spec fn is_chapter_of(
  chapter: Chapter,
  file_name: Str,
  channels: Channels,
  index: Int,
) -> Bool {
  require 0 <= index < channels.size

  side = if channels.size == 1 { "" } else if index == 0 { " (left)" } else { " (right)" }
  identical(chapter.measured, channels[index])
    and chapter.name.bytes == file_name.bytes + side.bytes
}

// Each of a file's channels counts as a chapter.
pub fn chapters_of(file_name: Str, channels: Channels) -> List<Chapter> {
  claim result.size == channels.size
  claim every index, chapter in result { is_chapter_of(chapter, file_name, channels, index) }

  if channels is [only] { return [Chapter { name: file_name, measured: only }] }
  [
    Chapter { name: "{file_name} (left)", measured: channels[0] },
    Chapter { name: "{file_name} (right)", measured: channels[1] },
  ]
}
