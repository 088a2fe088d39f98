# Helpers for the scripts that release a program which imports the package. If it has a claim, it
# proves the package's claims again for its own keys, with no help from proofs/found/.
set -eu

package=$PWD
projects=$(mktemp -d)
trap 'rm -rf "$projects"' EXIT

# Prints README.md's example with this number, from 1.
readme_example() {
  awk -v wanted="$1" '/^```/ { inside = /stet/ && ++count == wanted; next } inside' README.md
}

# Puts the program on standard input alone in a new project with this name, releases it, and expects
# the released program to print this text.
expect_release() (
  cd "$projects"
  stet new "$1" tool empty > /dev/null < /dev/null
  cd "$1"
  cat > src/main.stet
  if ! { stet add "$package" local/slotting && stet check --fix && stet release; } > ../log 2>&1; then
    cat ../log
    echo "$1 wasn't released"
    exit 1
  fi

  out/main > ../printed
  printf '%s\n' "$2" | diff - ../printed
  echo "$1 was released"
)
