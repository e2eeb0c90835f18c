// Decides which transmittals a catch-up issues, on plain values.
import sql { Row }

// The sheets whose current revisions someone has to be sent.
pub data Need is Row { recipient_id: Int, sheet_ids: List<Int> }

// One transmittal, which sends each of these people each of these sheets.
pub data Package { recipient_ids: List<Int>, sheet_ids: List<Int> }

pub type Limit = Int where it >= 1

// `needs` has each person once, in order of id, and their sheets are in that order too. The
// packages are in the order that they're to be numbered.
pub fn pack(needs: [Need], max_people: Limit, max_sheets: Limit) -> List<Package> {
  var packages = List<Package>()
  for sheet_ids, group in needs.group_by(need => copy need.sheet_ids) {
    packages.append(cut(group.map(need => need.recipient_id), sheet_ids, max_people, max_sheets))
  }

  packages.sorted_by(package => (package.recipient_ids[0], package.sheet_ids[0]))
}

// Each run of people gets a package for each run of sheets.
fn cut(people: [Int], sheets: [Int], max_people: Limit, max_sheets: Limit) -> List<Package> {
  var packages = List<Package>()
  for recipient_ids in people.chunks(max_people) {
    for sheet_ids in sheets.chunks(max_sheets) {
      packages.push(Package { recipient_ids, sheet_ids })
    }
  }

  packages
}
