#!/bin/sh
# Fails if the page, or one of the server's refusals, has a sentence with no French. The build that
# made $PROGRAM lists those.
cd "$(dirname "$0")/.." || exit
missing=site/tmp/fr.missing.json
if [ -e "$missing" ]; then
  echo "Translate these into site/catalogs/fr.json:"
  cat "$missing"
  exit 1
fi
