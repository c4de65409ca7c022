# What the scripts beside this one share. It has no #! line, so it isn't run as a test.

# Fails unless the file `out` has this text.
expect_text() {
  grep -qF -- "$1" out || { echo "the output never says '$1'"; exit 1; }
}
