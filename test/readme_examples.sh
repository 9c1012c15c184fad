#!/bin/sh
# Runs README.md's two main examples, and checks that each prints what README.md says.
set -e

# Prints the block in the language $2 from the section titled $1.
block() {
  sed -n "/^## $1/,/^### /p" README.md | sed -n "/^\`\`\`$2\$/,/^\`\`\`\$/p" | sed '1d;$d'
}

mkdir -p tmp/readme
for section in "Writing a garment and getting its rows" "Joining a day's orders"; do
  block "$section" stet | sed 's|^import knit/|import |' > tmp/readme/main.stet
  block "$section" text > tmp/readme/expected
  stet run tmp/readme/main.stet > tmp/readme/printed
  diff tmp/readme/expected tmp/readme/printed
done
