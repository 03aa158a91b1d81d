# Helpers for the scripts that compare builds of the library. They work in a temporary folder.

project=$PWD
work=$(mktemp -d)
trap 'rm -rf "$work"' EXIT
cd "$work"

# copy_source FOLDER CAPACITY
copy_source() {
  mkdir "$1"
  (cd "$project" && cp -r ./*.stet hosts proofs "$work/$1")
  sed "s/^export const capacity = .*/export const capacity = $2/" "$project/slots.stet" \
    > "$1/slots.stet"
}

# edit FILE SED_SCRIPT, which has to change something.
edit() {
  sed "$2" "$1" > edited.txt
  if cmp -s edited.txt "$1"; then
    echo "this no longer changes $1: $2"
    exit 1
  fi

  mv edited.txt "$1"
}

# build FOLDER CALLER [STET_COMMAND...] builds hosts/c/CALLER.c as FOLDER/CALLER. By default it
# skips the proofs, which take half a minute for each new source.
build() (
  cd "$1"
  caller=$2
  shift 2
  [ $# -gt 0 ] || set -- build
  stet "$@" --lib c --freestanding drain.stet -o dist > log.txt 2>&1 || { cat log.txt; exit 1; }
  cc -O2 -Wall -Wextra -Werror -iquote dist hosts/c/$caller.c dist/drain_rt.c dist/libdrain.a \
    -o $caller
)

# checksum FILE
checksum() { cksum < "$1" | cut -d ' ' -f 1; }
