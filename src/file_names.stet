// The names of files and folders, in the archive and in the cache.
import codec
import sha256
import time { YearMonth }
import ./origins { Address }

// The index's path below the archive's address.
pub fn index_path(variable: Str) -> Text { "{variable}/index.json" }

pub data TileName { variable: Text, month: YearMonth, number: Size }

// `folder` holds the months. In the archive it's the variable's, and in the cache an archive's.
pub fn TileName.month_in(self, folder: Str) -> Text { "{folder}/{@month}" }

pub fn TileName.path_in(self, folder: Str) -> Text { "{@month_in(folder)}/{@number}.f32" }

// The tile's path below the archive's address.
pub fn TileName.path(self) -> Text { @path_in(@variable) }

// Names the archive's folder in the cache. The address is hashed, since it may be long, differ from
// another only in case, or have a secret in its query. The host and port are for people to read.
pub fn archive_name(address: Address) -> Text {
  (host, port) = (address.origin.host, address.origin.port)
  (path, query) = address.path_and_query.cut('?')
  var hashed = "{host}:{port}{path.trim_suffix("/")}"
  if query is some(text) { hashed.add("?{text}") }
  "{host.first_bytes(64)}_{port}_{codec.hex(sha256.sha256(hashed)[..8])}"
}
