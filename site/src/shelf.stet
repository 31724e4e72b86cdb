// The analyst's own groups that others have replaced. They outlast a reload, which Undo doesn't.

import storage
import ./rules/examples
import ./rules/group { Group }

live saved = storage.slot<List<Group>>("shelf", [])

// The latest to be set aside comes first.
pub live groups = @saved.value
pub live has_failed = @saved.has_failed
pub live is_unreadable = @saved.is_unreadable

// An example that hasn't been changed can always be had again, so it isn't kept.
pub fn put(group: Group) {
  if examples.matching(group) is not none { return }
  @saved.change(it => {
    it.retain(other => other != group)
    it.insert(0, group)
  })
}

pub fn remove(group: Group) {
  if @groups.has(group) { @saved.change(it => it.retain(other => other != group)) }
}
