# For the scripts that run README.md's code. It isn't a script itself, so it has no #! line.

# Given README.md's path, a heading and a language, prints that section's block in that language.
readme_block() {
  awk -v heading="## $2" -v fence="\`\`\`$3" '
    /^#/ { in_section = $0 == heading }
    /^```/ { inside = in_section && $0 == fence; next }
    inside { print; found = 1 }
    END { if (!found) { print "no " fence " block under " heading > "/dev/stderr"; exit 1 } }
  ' "$1"
}
