// The moderators' routes. A review has the id of its upload, and lasts while that's submitted.
import error
import format
import json { Json }
import server/http { Request, Response, Staff }
import server/verbs { Verbs }
import ./access
import ./approvals { Approval }
import ./commits
import ./family { Family, Key }
import ./kin { Link }
import ./matching
import ./mentions { Pair, memory_for_problems }
import ./paging { PageQuery }
import ./preview { NamedLink, Preview }
import ./state { database, Note }
import ./tree { PersonId, SourceId }
import ./uploads

pub fn add_routes(edit router: http.Router<Text>) {
  router.read("GET /reviews", list)
  router.read("GET /reviews/:id/people", show_people)
  router.write("POST /reviews/:id/rejections", reject)
  router.write("POST /reviews/:id/return", send_back)
  router.with(http.Options { cpu: 5s, memory: memory_for_problems }, group => {
    group.read("GET /reviews/:id", show)
  })

  router.with(http.Options { max_body: 1 << 20, cpu: 5s }, group => {
    group.write("PUT /reviews/:id/omitted-links", omit_links)
    group.write("POST /reviews/:id/commit", commit)
  })
}

data Queue is Json { uploads: List<uploads.Summary>, next: Text? }

// Those that have waited longest come first.
fn list(moderator: Staff<Text>, request: Request, wanted: PageQuery) -> Queue {
  database.read(request, state => {
    page = state.progress.all_by(it => it.queue).page(wanted.from, wanted.limit, (id, _) => {
      uploads.summary(state.tree, access.submitted_graft(state, moderator, id))
    })

    Queue { uploads: page.items, next: page.next }
  })
}

data Review is Json { upload: uploads.Summary, version: Text, preview: format.Flat<Preview> }

fn show(moderator: Staff<Text>, request: Request, id: Str) -> Response {
  database.read(request, state => {
    graft = access.submitted_graft(state, moderator, id)
    review = Review {
      upload: uploads.summary(state.tree, graft),
      version: commits.version_of(state, graft),
      preview: format.Flat(preview.preview_graft(state.tree, graft)),
    }

    http.json_of(200, review)
  })
}

fn show_people(moderator: Staff<Text>, request: Request, id: Str) -> Response {
  database.read(
    request,
    state => uploads.people_reply(access.submitted_graft(state, moderator, id)),
  )
}

fn reject(moderator: Staff<Text>, request: Request, id: Str, pair: Pair) -> Response {
  database.write(request, moderator, (state, _) => {
    claim if succeeds {
      access.stored_graft(state, id) is some(saved)
        and saved.has_rejected(pair.person, state.tree.current(pair.shared))
    }

    var graft = access.submitted_graft(state, moderator, id)
    matching.record_rejection(state, edit graft, pair)
    graft.save(edit state)
    http.json_of(200, uploads.summary(state.tree, graft))
  })
}

data Omissions is Json { links: List<NamedLink> }

// This replaces the whole list, so it also puts links back.
fn omit_links(moderator: Staff<Text>, request: Request, id: Str, omissions: Omissions) -> Response {
  database.write(request, moderator, (state, _) => {
    var graft = access.submitted_graft(state, moderator, id)
    graft.progress.omitted = find_links(graft.upload.family, omissions.links)
    graft.save(edit state)
    http.json_of(200, uploads.summary(state.tree, graft))
  })
}

fn find_links(family: Family, named: [NamedLink]) -> Set<Link> {
  var links = Set<Link>()
  for at, NamedLink { person: key, relation, relative: relative_key } in named {
    person = family.position_of(key, "links[{at}].person")
    found = family.people[person].kin.of(relation)
      .first_where(it => family.people[it].key == relative_key)
    relative = error.check_field("links[{at}].relative", found, "isn't related like that")
    links.add(Link { person, relation, relative })
  }

  links
}

data Return is Json { note: Note }

fn send_back(moderator: Staff<Text>, request: Request, id: Str, reason: Return) -> Response {
  database.write(request, moderator, (state, _) => {
    var graft = access.submitted_graft(state, moderator, id)
    graft.progress.stage = :matching
    graft.progress.note = reason.note
    graft.save(edit state)
    http.json_of(200, uploads.summary(state.tree, graft))
  })
}

data Committed is Json { source: SourceId, ids: Map<Key, PersonId> }

fn commit(moderator: Staff<Text>, request: Request, id: Str, approval: Approval) -> Response {
  database.write(request, moderator, (state, tx) => {
    // It commits the upload that the request names, by the approval that the request has.
    claim before commits.commit(_, committed, given, _, _) {
      committed.id == id and given == approval
    }

    graft = access.submitted_graft(state, moderator, id)
    outcome = commits.commit(edit state, graft, approval, tx.user_id, tx.now) catch refusal {
      fail approvals.explain(refusal, "upload")
    }

    var ids = Map<Key, PersonId>()
    for position, listing in graft.upload.family.people { ids[listing.key] = outcome.ids[position] }
    http.json_of(200, Committed { source: outcome.source, ids })
  })
}
