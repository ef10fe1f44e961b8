#!/bin/sh
# Runs the built program on a full mesh of 1000 sites.
set -eu

# Each tunnel is an include that declares the peers again, and each site shares a list.
declaration='% peers others: [{site: text, lan: prefix, vlans: [{id: number}]}]'
printf '%s\n' '% site lan: prefix' "$declaration" '% for n, p in others' \
  '% assert not lan.overlaps(p.lan), "the LANs overlap"' '% include "tunnel.fw" with n = n' \
  '% end' > main.fw
printf '%s\n' "$declaration" '% param n: number' \
  '{{ others[n].site }} {{ others[n].lan }} {{ others[n].vlans.size }}' > tunnel.fw

mkdir sites
vlans=$(seq -s ' ' -f '{id = %g},' 200)
for n in $(seq 1000); do
  printf 'share lan = 10.0.0.0/8.subnet(24, %s)\nshare vlans = [%s]\n' "$n" "$vlans" > "sites/$n.site"
  echo "$n 10.$((n / 256)).$((n % 256)).0/24 200"
done | LC_ALL=C sort > all

timeout 50 "$PROGRAM" write main.fw sites/*.site --fleet sites --out configs
for n in $(seq 1000); do grep -v "^$n " all | cmp - "configs/$n.conf"; done
"$PROGRAM" print main.fw sites/500.site --fleet sites | cmp - configs/500.conf

# A pipe can only be read once, so a second read of a site file would wait for ever.
mkdir pipes
for name in lima oslo; do
  mkfifo "pipes/$name.site"
  timeout 20 sh -c "echo 'share id = 1' > pipes/$name.site" &
done

printf '%s\n' '% site id: number' '% peers others: [{id: number}]' '{{ others[0].id }}' > ids.fw
timeout 20 "$PROGRAM" check ids.fw pipes/oslo.site pipes/lima.site pipes/oslo.site --fleet pipes
wait
