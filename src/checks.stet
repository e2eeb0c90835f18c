// Checkers approve or reject revisions. A revision is checked once, and the verdict is final.
import error
import json { Json }
import server/db { Tx }
import server/http { Created }
import server/row_ids { Id }
import server/verbs { Verbs }
import ./access { Checker, Identity, Revisions }
import ./fields { Remark }
import ./revisions { Revision }
import ./rules { CheckRefusal, Standing, Verdict }

pub fn add_routes(edit router: http.Router<Identity>) {
  router.change("POST /projects/:project/revisions/:revision/check", check_revision)
}

data NewCheck is Json { verdict: Verdict, comment: Remark = "" }

fn check_revision(
  checker: Checker,
  edit tx: Tx,
  revision: Id<Revisions>,
  new: NewCheck,
) -> Created<Revision> {
  standing = error.found(revisions.find_standing(checker.office, edit tx, revision))
  earlier_authors = revisions.find_earlier_authors(checker.office, edit tx, standing)
  if rules.check_refusal(standing, earlier_authors, checker.id) is some(refusal) {
    fail error_for(refusal)
  }

  save_check(checker, edit tx, standing, earlier_authors, new)
  Created(revisions.show_revision(checker.office, edit tx, revision))
}

fn error_for(refusal: CheckRefusal) -> error.Error {
  match refusal {
    :own_revision => error.forbidden("Nobody checks a revision they wrote.", code: "own_revision")
    :already_checked => error.conflict("It has been checked already.", code: "already_checked")
    :superseded => error.conflict("A later revision has been approved.", code: "superseded")
  }
}

fn save_check(
  checker: Checker,
  edit tx: Tx,
  revision: Standing,
  earlier_authors: [Int],
  new: NewCheck,
) {
  proved require checker.id != revision.author_id and not earlier_authors.has(checker.id)
  proved require revision.verdict is none

  // An approval never takes a sheet back to an earlier revision.
  proved require if revision.current_sequence is some(current) { current <= revision.sequence }

  tx.execute("""
    insert into {access.new_checks(checker)} (revision_id, verdict, comment)
    values ({revision.id}, {new.verdict}, {new.comment})
    """)
}
