# Helpers for the scripts that build or edit copies of the project. They work in a temporary folder.

project=$PWD
work=$(mktemp -d)
trap 'rm -rf "$work"' EXIT
cd "$work"

# copy_project FOLDER [CAPACITY]
copy_project() {
  mkdir "$work/$1"
  (cd "$project" && cp -r ./*.stet ./*.tests README.md hosts proofs test tests "$work/$1")
  [ $# -gt 1 ] || return 0
  sed "s/^export const capacity = .*/export const capacity = $2/" "$project/slots.stet" \
    > "$work/$1/slots.stet"
}

# edit FILE SED_SCRIPT, which has to change something.
edit() {
  sed "$2" "$1" > edited.txt
  if cmp -s edited.txt "$1"; then
    echo "this no longer changes $1: $2"
    exit 1
  fi

  mv edited.txt "$1"
}

# build FOLDER CALLER [STET_COMMAND...] builds hosts/c/CALLER.c as FOLDER/CALLER. By default it
# skips the proofs, which take half a minute for each new source.
build() (
  cd "$1"
  caller=$2
  shift 2
  [ $# -gt 0 ] || set -- build
  stet "$@" --lib c --freestanding drain.stet -o dist > log.txt 2>&1 || { cat log.txt; exit 1; }
  cc -O2 -Wall -Wextra -Werror -iquote dist hosts/c/$caller.c dist/drain_rt.c dist/libdrain.a \
    -o $caller
)

# checksum FILE
checksum() { cksum < "$1" | cut -d ' ' -f 1; }

# expect_failure PATTERN COMMAND... runs a command in a copy's folder. It has to fail, and to print
# something that matches the pattern, which is then in log.txt.
expect_failure() {
  pattern=$1
  shift
  if "$@" > log.txt 2>&1 || ! grep -E -q "$pattern" log.txt; then
    cat log.txt
    echo "expected $* to fail with: $pattern"
    diff "$project" . | grep '^[<>]'
    exit 1
  fi
}
