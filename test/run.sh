#!/bin/sh
# Tests the output and exit codes of the built program, $PROGRAM. It runs in an empty folder.
set -eu
. "$(dirname "$0")/helpers.sh"

printf '%% site lan: prefix\nallow {{ lan.subnet(24, 2) }}\n' > main.fw
echo 'lan = 10.4.0.0/16' > oslo.site
echo 'lan = 10.9.0.0/23' > tiny.site

expect_exit 0 print main.fw oslo.site
echo 'allow 10.4.2.0/24' | diff - out

expect_exit 1 print main.fw tiny.site
expect_text err 'site tiny: subnet 2 is outside 10.9.0.0/23'
test ! -s out

# A link is another name for a template, but it can't hide a circle or leave the folder.
mkdir templates
echo '% include "alias.fw"' > templates/circle.fw
ln -s circle.fw templates/alias.fw
expect_exit 1 print templates/circle.fw oslo.site
expect_text err 'leads back to itself'

echo '% include "outside.fw"' > templates/escape.fw
ln -s ../oslo.site templates/outside.fw
expect_exit 1 print templates/escape.fw oslo.site
expect_text err 'templates/outside.fw: access is denied'

# A link in the output folder can't give one site's configuration to another.
echo 'lan = 10.5.0.0/16' > lima.site
mkdir soft hard
ln -s lima.conf soft/oslo.conf
expect_exit 3 write main.fw lima.site oslo.site --out soft
echo 'allow 10.5.2.0/24' | diff - soft/lima.conf

echo earlier > hard/lima.conf
ln hard/lima.conf hard/oslo.conf
expect_exit 0 write main.fw lima.site oslo.site --out hard
echo 'allow 10.5.2.0/24' | diff - hard/lima.conf
echo 'allow 10.4.2.0/24' | diff - hard/oslo.conf

# A site file can only be an output file too through a link, and then it isn't replaced.
mkdir kept
cp lima.site kept/oslo.conf
ln -s kept/oslo.conf alias.site
expect_exit 2 write main.fw oslo.site alias.site --out kept
expect_text err 'kept/oslo.conf is a template or a site file, so nothing was saved'
diff lima.site kept/oslo.conf

# Only print takes a site file of another name, such as a pipe.
cat oslo.site | expect_exit 0 print main.fw /dev/stdin
echo 'allow 10.4.2.0/24' | diff - out

cat oslo.site | expect_exit 2 write main.fw /dev/stdin --out unmade
expect_text err "/dev/stdin isn't a site file"
test ! -e unmade

# A file of the fleet may be a link to anywhere, but no output replaces it.
mkdir fleet
ln -s ../oslo.site fleet/oslo.site
ln -s ../kept/oslo.conf fleet/lima.site
for site in oslo.site fleet/oslo.site; do
  expect_exit 0 print main.fw "$site" --fleet fleet
  echo 'allow 10.4.2.0/24' | diff - out
done

expect_exit 2 write main.fw oslo.site --fleet fleet --out kept
expect_text err 'kept/oslo.conf is a template or a site file, so nothing was saved'
diff lima.site kept/oslo.conf

# No file is in the fleet twice, by either kind of link.
for kind in -s -P; do
  ln "$kind" "$PWD/oslo.site" fleet/twin.site
  expect_exit 2 check main.fw fleet/lima.site --fleet fleet
  expect_text err 'fleet/oslo.site and fleet/twin.site are the same file'
  rm fleet/twin.site
done

# Of two faults in a fleet, the one that comes first in order of name is reported.
mkdir faults
touch faults/a.site faults/M.site faults/m.site
ln -s a.site faults/z.site
expect_exit 2 check main.fw faults/a.site --fleet faults
expect_text err 'faults/M.site and faults/m.site are both the site m'
ln -s a.site faults/b.site
expect_exit 2 check main.fw faults/a.site --fleet faults
expect_text err 'faults/a.site and faults/b.site are the same file'

# A file of the fleet is no template under another name, but a broken include is reported first.
ln oslo.site twin.fw
echo '% include "twin.fw"' > top.fw
for template in twin.fw top.fw; do
  expect_exit 2 check "$template" oslo.site --fleet fleet
  expect_text err "fleet/oslo.site is in the fleet, so it can't be a template"
done

for name in gone.fw tiny.site; do
  printf '%% include "%s"\n' twin.fw "$name" > top.fw
  expect_exit 1 check top.fw oslo.site --fleet fleet
  expect_text err 'at top.fw:2: '
done

# A link that leads nowhere is in the fleet, and is that site's error.
ln -s nowhere fleet/lost.site
expect_exit 1 check main.fw ./fleet/lost.site oslo.site --fleet fleet
expect_text err 'site lost: fleet/lost.site: no such file or folder'
expect_text err '1 of 2 sites failed'
expect_exit 2 check main.fw lost.site --fleet fleet

# A peer that's named in Latin-1 gets no made-up name.
mkdir latin earlier
touch latin/oslo.site "$(printf 'latin/z\374rich.site')"
printf '%s\n' '% peers o: [{site: text}]' 'to-{{ o[0].site }}' > names.fw
echo earlier > earlier/oslo.conf
expect_exit 1 write names.fw latin/oslo.site --fleet latin --out earlier
expect_text err "rich.site isn't UTF-8"
echo earlier | diff - earlier/oslo.conf

expect_exit 0 --help
expect_text out usage
