# For scripts that try the package as its users get it. This makes an empty program that has added
# the package, and goes to its folder.

package=$PWD
program=$(mktemp -d)
trap 'rm -rf "$program"' EXIT

cd "$program"
mkdir src
cp "$package/package.stet" .
stet add "$package" video/overlays

# Releases src/main.stet as out/main.
release() {
  stet release --fresh

  # An importer searches for the package's proofs again, with none of our saved ones and among its
  # own code. One that only just passes here may be lost in the next program.
  if [ -e proofs/found ]; then
    echo "These proofs took a long search, so split them or add steps:" $(ls proofs/found)
    exit 1
  fi
}
