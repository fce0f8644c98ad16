# A script in test/ or slow/ sources this. It sets $package to the package's folder, and moves into a
# new, empty program that has added the package. The program is removed when the script exits.
package=$(cd "$(dirname "$0")/.." && pwd)
program=$(mktemp -d)
trap 'rm -rf "$program"' EXIT
cd "$program"
stet new . tool empty > /dev/null
stet add "$package" trees/unfolding
