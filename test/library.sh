#!/bin/sh
# Uses the library from another project, as its users do. It runs in an empty folder.
set -eu

library=$(cd "$(dirname "$0")/.." && pwd)
stet new caller tool empty
cd caller
stet add "$library" carpentry/workshop
