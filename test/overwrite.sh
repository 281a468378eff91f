#!/bin/sh
set -e

printf 'sky white\ncutout ball at 1 2\n' > scene
cp scene copy
ln -s scene symlink
ln scene hardlink

is_refused() {
  status=0
  "$PROGRAM" "$@" 2> error || status=$?
  test "$status" = 2
  grep -q 'would overwrite the scene' error
  cmp scene copy
}

# The scene is never overwritten, however it's read and by whatever name.
for out in scene ./scene symlink hardlink; do
  is_refused scene --out "$out"
  is_refused - --out "$out" < scene
  cat scene | is_refused - --out "$out"
  { read -r _; is_refused - --out "$out"; } < scene
done

# One with no cutout line is still known by its file.
(
  mkdir bare && cd bare
  echo 'sky white' > scene
  cp scene copy
  ln -s scene symlink
  ln scene hardlink
  for out in scene ./scene symlink hardlink; do
    is_refused scene --out "$out"
    is_refused - --out "$out" < scene
  done
)

# Any other file is, whether it's new or not.
"$PROGRAM" - --out picture < scene
"$PROGRAM" - --out picture < scene
"$PROGRAM" scene | cmp - picture

# A pipe is written without being read.
mkfifo pipe
timeout 20 "$PROGRAM" scene --out pipe &
timeout 20 cmp pipe picture
wait $!
"$PROGRAM" scene --out /dev/stdout | cmp - picture
"$PROGRAM" scene --out /dev/stdout > printed
cmp printed picture
