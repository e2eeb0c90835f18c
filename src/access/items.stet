// What a package shows of its items. This is part of access because it's the only way that a
// recipient reaches a revision, and so decides which of its columns they see.
part of access

// All that a package says of a revision. The number and title are the sheet's when it went out.
pub data Item is Json, Row {
  revision_id: Id<Revisions>,
  sheet_number: Text,
  sheet_title: Text,
  label: Text,
  file_location: Text,
  file_sha256: Text,
}

fn described(seat: Seat, chosen: sql.Rows<Items>) -> sql.Rows<Item> {
  """
    select item.revision_id, item.sheet_number, item.sheet_title,
      revision.label, revision.file_location, revision.file_sha256
    from {chosen}
    join lateral (
      select * from {Revisions.readable(seat.project)} where revision.id = item.revision_id {by_key}
    ) revision on true
    """
}
