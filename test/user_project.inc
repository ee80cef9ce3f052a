# A script reads this with `.`, from the package's folder. It's then in an empty program that has
# added the package, as a user would. The program is removed when the script ends.

package=$PWD
scratch=$(mktemp -d)
trap 'rm -rf "$scratch"' EXIT

cd "$scratch"
stet new user tool empty
cd user
stet add "$package" local/cycles

# Prints a function that has nothing to do with patterns, and begins with the line $1.
volume_with() {
  cat <<END

fn volume(n: Int) -> Int {
  $1

  n.clamp(0, 127)
}
END
}

unrelated_claim="claim 0 <= result <= 127"
