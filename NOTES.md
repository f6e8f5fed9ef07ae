# Notes

## Open questions
- **Can a rejection be taken back?** The spec only says that it's never suggested again. Here it's
  final: the pair can't be confirmed by hand either, and a slip means uploading the tree again.
- **May a moderator commit an impossible relationship?** Here they may, by saying so, since two
  sources that name different fathers are conflicting facts. Being one's own ancestor is never let
  through.
- **Where does the shared tree start?** Here it starts empty, and a moderator can commit an upload
  that has nobody in common with it, including one of their own.

## Rules that must always hold
1. No graft makes anyone their own ancestor.
2. Two people whom my upload lists separately never become one person.
3. Two dates conflict only when there's no day that both could mean.
4. Once I've rejected a match, it's never suggested again for that upload.
5. A graft never erases or overwrites a fact, and every fact keeps its source.
6. Only a moderator changes the shared tree, and only by the graft that they reviewed.
7. Nobody else sees or changes my upload, apart from moderators while it's submitted.
