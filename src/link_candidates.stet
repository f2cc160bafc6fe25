// Reads from a feed's log what may be linked. The log has all that it takes, so a folder from
// before there were links needs nothing more.
import ./changes { Change, Id }
import ./entry { Entry }
import ./merchant

// An entry as it was last listed. `added_by` is the number of the download that added it.
pub data Item { id: Id, entry: Entry, added_by: Size }

// Purchases that were removed while pending, and final entries in the feed, in order of id.
pub data Sides { pending: List<Item>, final: List<Item> }

// `downloads` has the changes that each one made, and `linked` the ids that already have a link.
pub fn sides(downloads: [[Change]], linked: Set<Id>) -> Sides {
  var listed = Map<Id, Item>(), removed = List<Item>(), left_out = copy linked
  for added_by, download in downloads {
    var withdrawn = List<Text>()
    for change in download {
      match change {
        :added(row) => listed[row.id] = Item { id: row.id, entry: row.entry, added_by }
        :changed(row) => {
          listed[row.id].entry = row.entry
          if row.entry.status is :posted { left_out.add(row.id) }
        }
        :removed(removal) => {
          item = listed.swap_remove(removal.id) else panic("a log removes only what it has added")
          match item.entry.status {
            :pending => removed.push(item)
            :posted => withdrawn.push(item.entry.merchant)
          }
        }
      }
    }

    left_out.extend(possible_corrections(download, withdrawn))
  }

  removed.retain(item => not left_out.has(item.id))
  listed.retain((id, item) => item.entry.status is :posted and not left_out.has(id))
  Sides {
    pending: removed.sorted_by(item => item.id),
    final: listed.values().sorted_by(item => item.id),
  }
}

// The final entries that a download added at the merchants of final ones that it withdrew.
fn possible_corrections(download: [Change], withdrawn: [Text]) -> List<Id> {
  if withdrawn.is_empty() { return [] }
  added = download.filter_map(change => {
    if change is :added(row) and row.entry.status is :posted { row } else { none }
  })

  merchant.matching_blocks(withdrawn, added.map(row => row.entry.merchant))
    .flat_map(block => block.right.map(at => added[at].id))
}
