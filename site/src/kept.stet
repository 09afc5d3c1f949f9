// The one unfinished tour that the browser keeps, which every tab shares. A slot won't do, since it
// can't remove an old copy from a storage that's full.
import json
import storage
import ./rules/keeping { read_kept, to_keep }
import ./rules/race { Race }
import ./rules/tour { Tour }

const storage_key = "tour"

// What the browser held when this tab last looked. A tour that it wouldn't save goes on in `tour`,
// until another tab changes this.
var stored: Text? = Storage.get(:local, storage_key)

pub var tour: Tour? = read_kept(@stored else "")
pub var is_saved = true

live other_tabs = storage.watch(storage_key, on.outside_change: look_again())

// A tab that was frozen hasn't heard the others, so call this before acting on `tour`.
pub fn look_again() {
  now = Storage.get(:local, storage_key)
  if now == @stored { return }
  @stored = now
  @tour = read_kept(now else "")
  @is_saved = true
}

// The tour with `race` as its next stage, or none if the race doesn't count.
pub fn count(so_far: Tour, race: Race) -> Tour? {
  // A ride that doesn't count leaves the browser's tour alone.
  claim before Storage.set(_, _, _) { keeping.counted returned some(_) }

  look_again()
  next = try keeping.counted(so_far, race, @tour)
  was_written = save(to_keep(next))

  // The last stage only removes the tour, which says nothing of whether the others were saved.
  @is_saved = was_written and (@is_saved or not next.is_over())
  next
}

pub fn discard() { _ = save(none) }

fn save(take next: Tour?) -> Bool {
  was_written = Storage.set(:local, storage_key, next.map(it => json.encode(it)))

  // An older copy would offer a stage that has counted, after a reload or in another tab.
  if not was_written { _ = Storage.set(:local, storage_key, none) }
  @stored = Storage.get(:local, storage_key)
  @tour = next
  was_written
}
