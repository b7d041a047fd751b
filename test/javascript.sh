#!/bin/sh
# Renders large files in a JavaScript build, where strings have costs that a native build doesn't
# show. It runs in the package's folder.
set -eu

stet test --js test/shapes.tests
