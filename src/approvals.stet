// A moderator's go-ahead for a graft or a merge, and why it may be refused.
import error
import json { Json }
import ./tree { PersonId }

pub data Approval is Json { version: Text, accept_problems: Bool = false }

pub type Refusal = stale_review | own_ancestor(line: List<PersonId>) | has_problems

// `subject` is what a version stands for, besides the tree.
pub fn explain(refusal: Refusal, subject: Literal) -> error.Error {
  match refusal {
    :stale_review =>
      error.conflict("the {subject} or the tree has changed, so review it again", "stale_review")
    :own_ancestor(_) => error.conflict("this would make someone their own ancestor", "own_ancestor")
    :has_problems => error.conflict("resolve the review's problems, or accept them", "has_problems")
  }
}
