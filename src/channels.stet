// The team's channels, as channels.json describes them.
import json { Json }
import time
import tzdata
import unicode
import zone

pub table Weekday | number: Int {
  mon             | 1
  tue             | 2
  wed             | 3
  thu             | 4
  fri             | 5
  sat             | 6
  sun             | 7
}

// The calendar remembers each used time for this long.
pub const max_spacing_minutes = 366 * 24 * 60

pub type Spacing = Int where 1 <= it <= max_spacing_minutes
pub type Days = List<Weekday> where not it.is_empty(), "needs at least one day"
pub type Times = List<time.TimeOfDay> where not it.is_empty(), "needs at least one time"

// Each bound has its own message, since the watcher doesn't log the same complaint twice running.
pub type Minutes = Int where it >= 0, "can't be negative"
pub type Notice = Minutes where it <= 10080, "can't be more than 10080, which is a week"

pub data Channel {
  days: Days,
  times: Times,
  spacing_minutes: Spacing,
  notice_minutes: Notice = 0,
  max_characters: Size? = none,
  min_pictures: Size = 0,
  max_pictures: Size? = none,
} where min_pictures <= (max_pictures else min_pictures), "min_pictures is above max_pictures"

// Each name in `by_name` is in lower case, and each channel's times are in order.
pub data Channels { time_zone: zone.Zone, by_name: Map<Text, Channel> }

data ChannelsFile is Json { time_zone: Text, channels: Map<Text, Channel> }

pub data InvalidChannels { why: Text }

// What a new board starts with.
pub const starter: Str = embed "starter-channels.json"

pub fn parse(source: [u8]) -> Channels {
  file = json.decode_strict<ChannelsFile>(source) catch e { fail InvalidChannels { why: "{e}" } }
  time_zone = tzdata.load(file.time_zone)
    else fail InvalidChannels { why: "there's no time zone called {file.time_zone}" }

  for name, _ in file.channels {
    if name.is_empty() or name != normal_name(name) {
      fail InvalidChannels { why: "\"{name}\" has to be a name in lower case" }
    }
  }

  var by_name = file.channels
  for _, edit channel in by_name {
    channel.times = channel.times.sorted_by(time_of_day => time_of_day.ms_since_midnight())
  }

  Channels { time_zone, by_name }
}

// A post may spell its channel's name in any case.
pub fn normal_name(name: Str) -> Text { unicode.lower(unicode.trim(name)) }

pub fn Channel.spacing(self) -> Duration { Duration.from_seconds(@spacing_minutes * 60) }

// Only a time after this one gives the publisher its notice. Any post up to then is in hand.
pub fn Channel.cutoff(self, now: Moment) -> Moment {
  claim result == now + 1m * @notice_minutes and result >= now

  now + Duration.from_seconds(@notice_minutes * 60)
}
