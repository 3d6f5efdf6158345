#!/bin/sh
# Adds a query to a copy of the project. It mustn't compile if it reads a thread by an id that the
# browser sent, and has to if it reads as its caller.
set -eu
project=$(cd "$(dirname "$0")/.." && pwd)
work=$(mktemp -d)
trap 'rm -rf "$work"' EXIT
for part in package.stet saved share site src; do cp -R "$project/$part" "$work"; done
cd "$work"

compiles_reading_as() {
  cat "$project/src/board.stet" - > src/board.stet <<QUERY

export query opening_post(user: User, now: Now, db: State, id: Text, reader_id: Text) -> Text? {
  viewer = try access.viewer_for(db, $1, now, id)
  viewer.post(db, 1).text
}
QUERY
  stet check src/main.stet
}

if compiles_reading_as reader_id; then
  echo "A query can read a thread as someone other than its caller."
  exit 1
fi

# So it was the reader that the compiler refused, and not some other slip in the query.
compiles_reading_as user
