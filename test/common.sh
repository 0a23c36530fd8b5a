# What any script can use. Unlike helpers.sh, this needs no privileges.

# Fails the script, and shows how the last command's output and errors began.
die() {
  echo "$1"
  head -n 30 out err | cut -c -500
  exit 1
}
