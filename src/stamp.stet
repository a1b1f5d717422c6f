// Tells whether a file is one that was seen before. A Stat isn't enough, since the files of one
// archive may have the same size and time, and a freed inode is soon used again.
//
// That takes two types. A Stamp is what a look finds, of any file. It has the whole Stat, which is
// compared with others from the same run. A Fingerprint is what's saved in .last-good, of a good
// file. It has to leave out the device's number, which can change at a restart, and its layout has
// to go on opening old files.
//
// Either may lack a time of creation. Two Stamps are compared directly, so `agree` passes over what
// one of them lacks. A Fingerprint is looked up as a key, which has to match exactly, so
// `possible_fingerprints` gives each key to try.
import crc
import io
import system
import unix { FileInfo }
import ./station { Reading }

// What a file keeps for as long as nobody writes to it, however it's moved. `checksum` is of a good
// file's readings, or of a broken one's bytes. It and `created` are none if the file wasn't read.
pub data Stamp { stat: io.Stat, created: Int? = none, checksum: u32? = none }

// False if the two are known to be different files, though they may have had the same inode.
pub fn Stamp.may_be_same_file(self, other: Stamp) -> Bool {
  @stat.is_same_file(other.stat) and agree(@created, other.created)
}

pub fn Stamp.is_unchanged_from(self, other: Stamp) -> Bool {
  @stat == other.stat and agree(@created, other.created) and agree(@checksum, other.checksum)
}

fn agree<T: Equal>(one: T?, other: T?) -> Bool { one is none or other is none or one == other }

// An older .last-good has no `created` and no `checksum`.
pub data Fingerprint {
  inode: Int,
  size: Int,
  modified: (Int, Int),
  created: Int? = none,
  checksum: u32? = none,
}

pub fn Stamp.fingerprint(self) -> Fingerprint {
  Stamp { stat, created, checksum } = self
  modified = (stat.modified.seconds, stat.modified.subsecond_nanos)
  Fingerprint { inode: stat.inode, size: stat.size, modified, created, checksum }
}

// What may have been kept of this file, if it's unchanged. The surer one comes first.
pub fn Stamp.possible_fingerprints(self) -> [Fingerprint; 2] {
  exact = @fingerprint()
  [exact, Fingerprint { ..exact, created: none }]
}

// In nanoseconds since 1970, if the disk records it.
pub fn creation_time(handle: system.OpenFile) -> Int? {
  match FileInfo.id_of(handle) {
    :ok(identity) => identity.created
    :unsupported => none
    :failed(reason) => fail reason
  }
}

pub fn checksum_of(readings: [Reading]) -> u32 {
  var bytes = List<u8>()
  for reading in readings {
    bytes.push(u8(Int(reading.kind)))
    bytes.put_le64(reading.strike.bits())
    bytes.put_le64(reading.dip.bits())
  }

  crc.crc32(0, bytes)
}
