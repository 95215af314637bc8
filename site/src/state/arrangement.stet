// What's heard and drawn of the open song, which is all worked out from it and from the signal.
import ../rules/arranging { Version }
import ../rules/tails
import ./studio

pub var version = Version.making_way

pub live railway = studio.song.railway()
pub live score = arranging.score(studio.song, @version)

// There's a list for each stall.
pub live awnings = studio.song.stalls.map(
  stall => tails.attach(stall, arranging.awnings(studio.song, stall), @railway)
)

pub fn compare(chosen: Version) { @version = chosen }
