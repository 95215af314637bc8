// The song that's open, and all that follows from it.
import ../music/examples
import ../rules/arranging { Version }

pub var song = examples.morning_market
pub var version = Version.making_way

pub live railway = @song.railway()

// There's a list for each stall.
pub live awnings = @song.stalls.map(stall => arranging.awnings(@song, stall))
