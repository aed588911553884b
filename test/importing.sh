# The setup for a script that builds a program which imports the package. It isn't run by itself.

package=$PWD
scratch=$(mktemp -d)
trap 'rm -rf "$scratch"' EXIT

# Adds the package to the project in this folder, with only the grant that the README gives it.
add_rerate() {
  stet add "$package" insurer/rerate
  echo '  may use tasks' >> package.stet
}
