#!/bin/sh
# Starts the built server, opens its first screen in Chromium, and saves a picture in tmp/frames.png.
# It fails on a 500, or if the page is blank, or logs or throws an error.
# It's skipped if Chromium doesn't start. To have it fail instead, as in CI, remove --skip-without-chromium.
cd "$(dirname "$0")/.." || exit

# The runner below removes Chromium's profile as soon as the main process ends. Its helpers may
# still be writing there, and the removal then fails with ENOTEMPTY. So this gives Chromium another
# profile, in the TMPDIR that `stet test` removes later.
if REAL_CHROMIUM=$(command -v chromium); then
  folder=$(mktemp -d) || exit
  cat >"$folder/chromium" <<'END'
#!/bin/sh
for argument; do
  shift
  case $argument in --user-data-dir=*) argument="--user-data-dir=${0%/*}/profile" ;; esac
  set -- "$@" "$argument"
done
exec "$REAL_CHROMIUM" "$@"
END
  chmod +x "$folder/chromium" || exit
  export REAL_CHROMIUM PATH="$folder:$PATH"
fi

exec node "$STET_ROOT/web/browser/screenshots.mjs" --skip-without-chromium "$PROGRAM" tmp/frames.png
