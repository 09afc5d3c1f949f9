// The one unfinished tour that the browser keeps.
import json
import ./rules/keeping { read_kept, to_keep }
import ./rules/tour { Tour }

const storage_key = "tour"

pub var tour: Tour? = read_kept(Storage.get(:local, storage_key) else "")

pub fn keep(counted: Tour) { save(to_keep(counted)) }
pub fn discard() { save(none) }

fn save(take next: Tour?) {
  _ = Storage.set(:local, storage_key, next.map(it => json.encode(it)))
  @tour = next
}
