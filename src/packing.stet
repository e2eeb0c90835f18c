// Decides which transmittals a catch-up issues, on plain values.
import sql { Row }

// The sheets whose current revisions someone has to be sent.
pub data Need is Row { recipient_id: Int, sheet_ids: List<Int> }

// One transmittal, which sends each of these people each of these sheets.
pub data Package { recipient_ids: List<Int>, sheet_ids: List<Int> }

pub type Limit = Int where it >= 1

spec fn sends(packages: [Package], person: Int, sheet: Int) -> Bool {
  any package in packages {
    package.recipient_ids.has(person) and package.sheet_ids.has(sheet)
  }
}

spec fn all_fit(packages: [Package], max_people: Int, max_sheets: Int) -> Bool {
  every package in packages {
    1 <= package.recipient_ids.size <= max_people and 1 <= package.sheet_ids.size <= max_sheets
  }
}

// `needs` has each person once, in order of id, and their sheets are in that order too. The
// packages are in the order that they're to be numbered.
pub fn pack(needs: [Need], max_people: Limit, max_sheets: Limit) -> List<Package> {
  claim all_fit(result, max_people, max_sheets)

  // Nobody goes without a sheet, and nobody is sent one because they share a package.
  claim every person: Int {
    every sheet: Int {
      sends(result, person, sheet)
        == any need in needs { need.recipient_id == person and need.sheet_ids.has(sheet) }
    }
  }

  groups = needs.group_by(need => copy need.sheet_ids)
  var packages = List<Package>()
  for sheet_ids, group in groups {
    invariant every person: Int {
      every sheet: Int {
        sends(packages, person, sheet) == any need in needs {
          not _rest.has(need.sheet_ids)
            and need.recipient_id == person
            and need.sheet_ids.has(sheet)
        }
      }
    }

    people = group.map(need => need.recipient_id)
    prove every need in needs {
      if need.sheet_ids == sheet_ids { people.has(need.recipient_id) }
    }

    prove every person in people {
      any need in needs { need.recipient_id == person and need.sheet_ids == sheet_ids }
    }

    packages.append(cut(people, sheet_ids, max_people, max_sheets))
  }

  packages.sorted_by(package => (package.recipient_ids[0], package.sheet_ids[0]))
}

// Each run of people gets a package for each run of sheets.
fn cut(people: [Int], sheets: [Int], max_people: Limit, max_sheets: Limit) -> List<Package> {
  claim all_fit(result, max_people, max_sheets)
  claim every person: Int {
    every sheet: Int {
      sends(result, person, sheet) == (people.has(person) and sheets.has(sheet))
    }
  }

  (people_runs, sheet_runs) = (runs(people, max_people), runs(sheets, max_sheets))
  var packages = List<Package>()
  for at, recipient_ids in people_runs {
    invariant every person: Int {
      every sheet: Int {
        sends(packages, person, sheet) == (is_in(people_runs[..at], person) and sheets.has(sheet))
      }
    }

    packages.append(sheet_runs.map(sheet_ids => Package { recipient_ids, sheet_ids }))
  }

  packages
}

spec fn is_in(lists: [List<Int>], id: Int) -> Bool {
  any list in lists { list.has(id) }
}

fn runs(ids: [Int], most: Limit) -> List<List<Int>> {
  claim every run in result { 1 <= run.size <= most }
  claim every id: Int { is_in(result, id) == ids.has(id) }

  var found = List<List<Int>>(), start = 0
  while start < ids.size {
    run = ids[start..].first_items(most)
    found.push(run)
    start += run.size
  }

  found
}
