// schedule.txt, which tells whoever publishes the posts what goes out and when.
import zone
import ./channels { Channels }
import ./ledger { Ledger }
import ./requirements
import ./survey { FolderId, Survey }

pub data Entry { at: Moment, channel: Text, name: Text, folder: FolderId }

// A post drops out at the first sign of a change, without waiting to be judged.
pub fn entries(current: Ledger, found: Survey) -> List<Entry> {
  proved require current.books_own_channels()

  // Each listed folder is in scheduled, and was found to hold exactly what was approved.
  claim every entry in result {
    found.folders.get(entry.folder) is some(sighting)
      and sighting.place.stage is :scheduled
      and sighting.place.name == entry.name
      and current.posts.get(entry.folder)?.standing is some(:scheduled(approved))
      and sighting.contents == approved
  }

  // Its line gives its own channel, and the time that it has in that channel's calendar.
  claim every entry in result {
    current.posts.get(entry.folder) is some(post)
      and post.is_scheduled_on(entry.channel)
      and current.calendar.has(entry.channel, post.id, entry.at)
  }

  // No such post is left out, if it has a time.
  claim every folder, sighting in found.folders {
    if current.posts.get(folder) is some(post)
        and post.standing is :scheduled(approved)
        and sighting.place.stage is :scheduled
        and sighting.contents == approved
        and current.calendar.times().has(post.id) {
      any entry in result { entry.folder == folder }
    }
  }

  // If the calendar keeps the spacing, the lines do.
  claim every known: Channels {
    every now: Moment {
      if current.calendar.keeps_spacing(known, now) { keeps_spacing(result, known, now) }
    }
  }

  // If the calendar keeps to each post's timing lines, so does each line that's still to come.
  claim every known: Channels {
    every now: Moment {
      if current.keeps_timing_lines(known, now) { keeps_timing_lines(result, current, known, now) }
    }
  }

  times = current.calendar.times()
  var listed = List<Entry>()
  for folder, sighting in found.folders {
    invariant every entry in listed { not _rest.has(entry.folder) }

    post = current.posts.get(folder) else continue
    :scheduled(approved) = post.standing else continue
    if sighting.place.stage is not :scheduled or sighting.contents != approved { continue }

    at = times.get(post.id) else continue
    caption = requirements.caption(approved) else continue
    listed.push(Entry { at, channel: caption.channel, name: sighting.place.name, folder })
  }

  prove every known: Channels {
    every now: Moment {
      if current.calendar.keeps_spacing(known, now) { keeps_spacing(listed, known, now) }
    }
  } by {
    lines_keep_spacing(listed, current, known, now)
  }

  prove every known: Channels {
    every now: Moment {
      if current.keeps_timing_lines(known, now) { keeps_timing_lines(listed, current, known, now) }
    }
  } by {
    lines_keep_timing(listed, current, known, now)
  }

  listed
}

// Any two lines for one channel are its spacing apart, unless both times have passed.
pub spec fn keeps_spacing(listed: [Entry], known: Channels, now: Moment) -> Bool {
  every j in 0..listed.size {
    every i in 0..j { are_apart(listed[i], listed[j], known, now) }
  }
}

pub spec fn keeps_timing_lines(
  listed: [Entry],
  current: Ledger,
  known: Channels,
  now: Moment,
) -> Bool {
  opaque

  every entry in listed {
    current.posts.get(entry.folder) is some(post)
      and (entry.at <= now or not post.window(known.time_zone).rules_out(entry.at))
  }
}

spec fn are_apart(one: Entry, other: Entry, known: Channels, now: Moment) -> Bool {
  if one.channel == other.channel
      and known.by_name.get(one.channel) is some(channel)
      and (one.at > now or other.at > now) {
    spacing = 1m * channel.spacing_minutes
    one.at + spacing <= other.at or other.at + spacing <= one.at
  }
}

spec fn is_booked(entry: Entry, current: Ledger) -> Bool {
  current.posts.get(entry.folder) is some(post)
    and current.calendar.has(entry.channel, post.id, entry.at)
}

// Two folders stand for two posts, and so for two bookings in one channel's list.
proof fn lines_keep_spacing(listed: [Entry], current: Ledger, known: Channels, now: Moment) {
  require every entry in listed { is_booked(entry, current) }
  require every j in 0..listed.size {
    every i in 0..j { listed[i].folder != listed[j].folder }
  }

  require current.calendar.keeps_spacing(known, now)
  claim keeps_spacing(listed, known, now)
}

proof fn lines_keep_timing(listed: [Entry], current: Ledger, known: Channels, now: Moment) {
  require every entry in listed { is_booked(entry, current) }
  require current.keeps_timing_lines(known, now)
  claim keeps_timing_lines(listed, current, known, now)
}

// A line for each post, in order of time. A tab or a line break in a name can't forge another.
pub fn text(listed: [Entry], time_zone: zone.Zone) -> Text {
  var lines = ""
  for entry in listed.sorted_by(entry => (entry.at, entry.channel[..])) {
    fields = [time_zone.format("%FT%T%:z", entry.at), entry.channel, entry.name]
    lines.add(fields.map(field => on_one_line(field)).join("\t") + "\n")
  }

  lines
}

fn on_one_line(field: Str) -> Text {
  var shown = ""
  for character in field.chars {
    shown.push_char(if character.is_unsafe_to_print() { '?' } else { character })
  }

  shown
}

test "the lines are in order of time, and a name stays in its column" {
  folder = FolderId { inode: 1, created: none }
  later = Entry { at: Moment.epoch() + 1h, channel: "mastodon", name: "a\tb\nc", folder }
  sooner = Entry { at: Moment.epoch(), channel: "instagram", name: "tea", folder }
  expect text([later, sooner], zone.Zone.new_utc())
    == "1970-01-01T00:00:00+00:00\tinstagram\ttea\n1970-01-01T01:00:00+00:00\tmastodon\ta?b?c\n"
}
