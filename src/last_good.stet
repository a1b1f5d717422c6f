// The contents of .last-good, which carries each station's last good readings to the next run.
import bytes { Bytes }
import crc
import io
import ./stamp { Fingerprint }
import ./station { Reading }

pub data LastGood { project: ProjectId, stations: Map<Text, Remembered> }

LastGood is Bytes { is_saved = true }

// `file` is the one that the readings were read from.
pub data Remembered { readings: List<Reading>, file: Fingerprint? }

// `created` is in nanoseconds since 1970, if the disk records it.
pub data ProjectId { real_path: Text, inode: Int, created: Int? }

pub fn ProjectId.of(top: Path) -> ProjectId {
  folder = io.Folder.open_to_read(top)
  stat = folder.stat() else fail io.error(top, :missing)
  created = stamp.creation_time(folder.handle) catch reason { fail io.error(top, reason) }
  ProjectId { real_path: io.real_path(top), inode: stat.inode, created }
}

// No one sign will do. A folder can be renamed or replaced, a freed inode is used again, and a FAT
// disk's inodes change whenever it's mounted, as any disk's device number may.
pub fn ProjectId.is_same_folder(self, other: ProjectId) -> Bool {
  is_renamed = @created is not none and @inode == other.inode
  @created == other.created and (@real_path == other.real_path or is_renamed)
}

// A checksum comes first, since a damaged number would still read as a number.
pub fn LastGood.encode(self) -> List<u8> {
  body = bytes.encode(self)
  concat([crc.crc32(0, body).be_bytes(), body])
}

// Returns none if the contents are damaged.
pub fn decode(contents: [u8]) -> LastGood? {
  checksum = try contents.be32(0)
  body = contents[4..]
  if crc.crc32(0, body) == checksum { bytes.try_decode<LastGood>(body) } else { none }
}
