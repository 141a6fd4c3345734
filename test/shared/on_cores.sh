# For the scripts that check a benchmark's answers. Tests run parallel loops on one thread, so these
# run them on real ones.

# Builds bench/NAME as tmp/NAME.
build_bench() {
  mkdir -p tmp
  stet build "bench/$1/main.stet" -o "tmp/$1"
}

# Runs a command on one core and on four. Each time, it has to print this function's standard input.
expect_output() {
  expected=$(cat)
  for cores in 1 4; do
    output=$(STET_CORES=$cores "$@")
    if [ "$output" != "$expected" ]; then
      printf '%s on %s cores printed:\n%s\n' "$*" "$cores" "$output" >&2
      exit 1
    fi
  done
}
