// Committing a review, which is the only thing that adds to the shared tree.
import ./access { Graft }
import ./approvals { Approval, Refusal }
import ./not_one_person
import ./problems
import ./state { Outcome, Progress, State }
import ./tree { PersonId, Source }

// Names what a review shows. `State.rules` has the two numbers go up whenever the upload's progress
// or the shared tree changes.
pub fn version_of(state: State, graft: Graft) -> Text {
  "{graft.progress.revision}.{state.tree.revision()}.{graft.id}"
}

pub proof fn a_version_names_one_review(then: State, seen: Graft, now: State, graft: Graft) {
  claim if version_of(then, seen) == version_of(now, graft) {
    seen.id == graft.id
      and seen.progress.revision == graft.progress.revision
      and then.tree.revision() == now.tree.revision()
  }
}

pub fn commit(
  edit state: State,
  take graft: Graft,
  approval: Approval,
  moderator: Str,
  now: Moment,
) -> Outcome fails Refusal {
  spec before = old state
  spec given = old graft
  spec planned_graft = given.plan(before.tree)
  spec is_current = approval.version == version_of(before, given)

  // It's the graft that was reviewed, and any problems that it has were accepted.
  claim if succeeds {
    is_current
      and (approval.accept_problems
        or problems.find_problems(before.tree, planned_graft).is_empty())
  }

  // Two who are surely different people are joined only if the moderator accepts that.
  claim if succeeds and not approval.accept_problems {
    every position, listing in given.upload.family.people {
      not not_one_person.are_surely_two(before.tree.told(result.ids[position]), [listing.facts])
    }
  }

  // The tree gains the upload, as a new source that names its member and its moderator.
  claim if succeeds {
    given.progress.is_grafted(given.upload, before.tree, state.tree, result)
      and state.tree.sources.row(result.source) is some(source)
      and result.source == before.tree.sources.size() + 1 == state.tree.sources.size()
      and source.moderator == moderator
      and source.contributor == given.owner
  }

  // The upload is marked as grafted, and no other is touched.
  claim if succeeds {
    grafted = Progress {
      ..given.progress,
      stage: :grafted(result),
      revision: given.progress.revision + 1,
    }

    identical(state.progress_of(given.id), some(grafted))
      and state.progress.row(given.id)?.owner == given.owner
      and state.progress.differs_only_at(before.progress, given.id)
      and identical(state.uploads, before.uploads)
  }

  // Nobody becomes their own ancestor.
  claim every line: [PersonId] {
    if state.tree.is_loop(line) { before.tree.is_loop(line) }
  }

  claim if before.tree.is_sound() { state.tree.is_sound() }

  // A refusal has the cause that it names, and changes nothing.
  claim if fails :stale_review { not is_current }
  claim if fails :own_ancestor(line) { before.tree.is_loop_with(planned_graft.additions, line) }
  claim if fails :has_problems {
    not approval.accept_problems
      and not problems.find_problems(before.tree, planned_graft).is_empty()
  }

  claim if fails { identical(state, before) }

  if approval.version != version_of(state, graft) { fail Refusal.stale_review }

  planned = graft.plan(state.tree)
  if not approval.accept_problems and not problems.find_problems(state.tree, planned).is_empty() {
    line = state.tree.loop_with(planned.additions) else fail Refusal.has_problems
    fail Refusal.own_ancestor(line)
  }

  told_by = Source {
    title: graft.upload.title,
    contributor: graft.owner,
    moderator,
    grafted_at: now,
  }

  source_id = state.tree.graft(told_by, planned.additions) catch refusal {
    fail Refusal.own_ancestor(refusal.line)
  }

  outcome = Outcome { source: source_id, ids: planned.ids }
  graft.progress.stage = :grafted(outcome)
  graft.save(edit state)
  outcome
}
