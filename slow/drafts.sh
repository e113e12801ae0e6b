#!/bin/sh
# Vets all 999 numbered charts afresh, and checks that drafts.txt has the answers. It then checks
# that JavaScript draws the same charts and railways, to the last bit. Run it from the project's top.
set -e
stet build slow/choose_drafts.stet -o tmp/choose_drafts
tmp/choose_drafts | diff - site/src/rules/drafts.txt
stet test --js site/src/rules/numbered.tests --only "no chart has ever changed"
stet test --js site/src/rules/numbered.tests --only "has the best depots"
