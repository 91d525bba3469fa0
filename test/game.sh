#!/bin/sh
# The digests cover every packet and every state of the game, and come from the untuned package.
set -e

stet build bench/game.stet -o tmp/game
test "$(tmp/game check)" = "778178840 bytes sent, 225654 updates applied, digest 139531229"
test "$(tmp/game check jitter)" = "742805437 bytes sent, 142622 updates applied, digest 2959695900"
