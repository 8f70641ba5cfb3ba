# The scripts that build a program as an office would begin by reading this. It gives each a new
# folder of its own, with a copy of demo/ and tests/programs/, and moves into it.
#
# That folder is inside the package, unless OFFICE_PROJECT names a project that has added it, as
# slow/added.sh does.
set -eu

package=$PWD
if [ -n "${OFFICE_PROJECT-}" ]; then
  project=$OFFICE_PROJECT
  import_name=elections/rotation
else
  project=$package
  import_name=rotation
fi

fail() {
  echo "$(basename "$0"): $1" >&2
  exit 1
}

# Copies a source from standard input, importing the package by the name that it has here.
with_import() { sed -E "s#^import (elections/)?rotation#import $import_name#"; }

# Prints the first block in README.md that's in this language.
readme_block() { sed -n "/^\`\`\`$1\$/,/^\`\`\`\$/{p;/^\`\`\`\$/q;}" "$package/README.md" | sed '1d;$d'; }

# Builds and runs a program, which has to succeed. It leaves the files `output` and `log`.
run() {
  stet build "$1" --dev -o program > log 2>&1 || fail "$1 didn't build: $(cat log)"
  ./program > output 2> log || fail "$1 failed: $(cat log)"
}

# The file has to hold just what's on standard input.
expect_file() { diff - "$1" || fail "the file $1 isn't as expected"; }

mkdir -p "$project/tmp"
folder=$(mktemp -d "$project/tmp/office_XXXXXX")
trap 'rm -rf "$folder"' EXIT
mkdir -p "$folder/demo" "$folder/tests/programs"
for source in demo/*.stet tests/programs/*.stet; do
  with_import < "$source" > "$folder/$source"
done

cd "$folder"
