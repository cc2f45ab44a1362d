# What the scripts share. It has no #! line, so it isn't run as one itself.

# Says what's wrong, and stops the script.
fail() {
  echo "$1"
  exit 1
}

skip_without_gnu_time() {
  env time -f %U -o /dev/null true && return
  echo "$1" > "$SKIP_FILE"
  exit 0
}
