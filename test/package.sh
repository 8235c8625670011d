#!/bin/sh
# Adds the library to an empty project, as a user would, and runs the demo and the command there.
set -eu
project=$(cd "$(dirname "$0")/.." && pwd)

stet new caller tool empty
cd caller
stet add "$project" sakura/cabling

# Copies a source file, and has it import the library by the name that it was added under.
adopt() { sed 's#^import cabling#import sakura/cabling#' "$project/$1" > "$2"; }

adopt examples/demo.stet src/main.stet
stet run src/main.stet > demo.txt
printf '103 pays ¥12004\n101 gets ¥6002\n102 gets ¥6002\n' | diff - demo.txt

# The command makes every kind of entry and reads every result, so this fails if anything that a
# caller needs is private.
for module in main history layout repeats reports statement; do adopt "src/$module.stet" "src/$module.stet"; done
stet needs --fix
stet run src/main.stet -- - < "$project/examples/sakura-heights.json" > statement.txt
diff "$project/examples/sakura-heights.txt" statement.txt
