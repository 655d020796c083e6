#!/bin/sh
# Measures test/fit.mjs's screens at every width, which takes too long for the gate.
set -e
cd "$(dirname "$0")/.."
stet build
SITE=site/tmp/site exec node test/fit.mjs --every-width
