// The times that a reply can show. RFC 3339 has four digits for the year, but with its offset a
// posted time can fall outside them in UTC.

const first = Moment.from_seconds(-62_167_219_200)       // 0000-01-01T00:00:00Z
const last = Moment.from_seconds(253_402_300_800) - 1us  // 9999-12-31T23:59:59.999999Z

// Each time in a reply has this type.
pub type ShownTime = Moment where first <= it <= last

// This is only for showing a time. Order, measure and compare by the one that was posted.
pub fn shown(time: Moment) -> ShownTime { min(max(time, first), last) }
