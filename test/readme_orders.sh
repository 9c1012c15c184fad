#!/bin/sh
# Runs README.md's example of joining orders, and checks that it prints what README.md says.
set -e

# Prints the section's block in this language.
block() {
  sed -n "/^## Joining a day's orders/,/^### /p" README.md | sed -n "/^\`\`\`$1\$/,/^\`\`\`\$/p" | sed '1d;$d'
}

mkdir -p tmp/readme_orders
block stet | sed 's|^import knit/|import |' > tmp/readme_orders/main.stet
block text > tmp/readme_orders/expected
stet run tmp/readme_orders/main.stet > tmp/readme_orders/printed
diff tmp/readme_orders/expected tmp/readme_orders/printed
