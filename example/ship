#!/bin/sh
# Stands in for a product, so that the example has something slow and interactive to show.
set -e
case "$1" in
  test)
    for suite in cart checkout search; do
      sleep 0.2
      printf '  \033[32m✓\033[0m %s\n' "$suite"
    done
    printf '\033[1;32m3 passed\033[0m, 0 failed\n'
    ;;
  deploy)
    printf 'Deploy to production? [yes/no] '
    read -r answer
    [ "$answer" = yes ]
    for percent in $(seq 0 5 100); do
      printf '\rUploading %3d%%' "$percent"
      sleep 0.4
    done
    printf '\n\033[1mLive at shop.example\033[0m\n'
    ;;
esac
