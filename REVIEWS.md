# Reviews

## 2027-01-06, at ce74220

One small bug, and none in the arithmetic, the reports or the saving of files.

**Tried,** on the built program:
- 36,000 random chains of `.subnet`, `.next` and `.as_prefix` against a model, and the edges: /0, /32, the last address and 64-bit overflow.
- 8,000 damaged templates and site files, odd line endings and encodings, and very deep nesting. None crashed, or gave output with an error.
- Both limits at their edges, a million lines, a list of a million addresses, and a mesh of 3,000 sites (8 s).
- Odd site names and paths, links, a full disk, and two runs writing one file while one is killed.

### Bugs

**1. A peer whose file name isn't UTF-8 gets a made-up name, with no warning.** This is minor, and needs a name in an older encoding, such as zürich.site copied from a Latin-1 disk.

    mkdir f; touch f/oslo.site "$(printf 'f/z\374rich.site')"
    printf '%% peers o: [{site: text}]\n%% for p in o\nto-{{ p.site }}\n%% end\n' > main.fw
    fwx print main.fw f/oslo.site --fleet f

- Right: README.md says that `site` is the peer's name. So oslo should get that name, or an error about the peer, as it does for a name with a line break or a file that isn't UTF-8.
- Seen: exit code 0, and `to-z`, the bytes F4 8F BB BC, and `rich`. That's U+10FEFC, a private-use character that's in no input. `write` saves it too.

### For the owner to decide

Each of these is a gap that README.md or NOTES.md names or allows, and that could hurt a user.

1. **One site's report can show another's password.** If a peer has `psk = "hunter2` with no closing quote, every site that needs it quotes that line on standard error. A failed calculation shows the peer's private values too, and a failed `.next` its private parent.
2. **Without `--fleet`, a site file can be included.** With `% include "b.site"`, `write main.fw a.site b.site` copies b's private variables into a.conf, and exits with 0. It's refused only for a fleet's files, or as the main template.
3. **A damaged template replaces a good configuration.** A main template of nothing but NUL bytes, as a crash can leave, isn't blank, so it's saved with exit code 0. An include that has been emptied just drops its rules.
4. **`print` can leave half a configuration.** When its output file could only grow to 8 KB, that ended in the middle of a line. It says so and exits with 3, but rule 3 says that nobody ever sees half. `write` is safe.
5. **Networks can still overlap with `check` passing,** which the ticket set out to stop. `staff.next(24)` and `staff.next(26)` both start at 10.4.4.0.
6. **Whether `.next` works depends on how the prefix was written.** `10.4.0.0/22.next(24)` is refused, though the ticket gives every prefix a `.next`. But if `lan` is `10.0.0.0/8.subnet(16, 4)`, then `lan.next(24)` gives 10.5.0.0/24, which may be the next office's. See the open questions in NOTES.md.
7. **A peer can be missing with no warning.** One saved as `c.SITE` isn't in the fleet, so the others get no tunnel to it, and exit with 0.
8. **One file can hold up or end the whole run.** A fleet's file that doubles a text 27 times took 3 GB, and a named pipe called `c.site` hung the run, both for a site with no `% peers`. Forty templates that each include the next twice pass no limit, and were still running when stopped at 20 s.
9. **A long list as a `param` is slow in a loop.** An include for each host, given the list of hosts, took 2 s for 3,000 and 25 s for 10,000.
10. **A mistake of type can wait for a new site.** `check` passes `lan.first.subnet(24, 0)` in a branch that no site takes yet.

## 2027-01-06, second review, at 419fa98

One bug, of speed, that only a very large fleet would feel. I found no wrong answer, lost file or crash. The code hasn't changed since the review above, so its findings still stand.

**Tried,** on the built program, where that review didn't look:
- 15,000 random trees of templates against a model, with mixed operators, spacing, comments and line endings. All agreed: 7,283 on the text, 2,724 on the file and line of every step of the report, and the rest on being blank.
- About 120 expressions, lines and site files that resemble the syntax, and feeding the output back in.
- Includes, templates and `--out` through links and `..`. An output that's a folder, a pipe, a link or an input, and names of 255 bytes.
- Ctrl-C, SIGTERM and SIGHUP in each command, closed or full standard streams, 20 file descriptors, and files cut short.
- Large inputs of other shapes: 300,000 variables or records, 200,000 includes, 100,000 branches, and hub-and-spoke fleets.

### Bugs

**1. A hub-and-spoke fleet takes minutes, though only the hub asks for its peers.** It needs many thousands of sites, as a chain of shops has.

    mkdir f
    for n in $(seq 20000); do
      printf '%s\n' "hub = $n == 1" "share lan = 10.0.0.0/8.subnet(24, $n)" \
        "share gw = 100.64.0.0/10.address($n)" > f/$n.site
    done
    each() { printf '%% peers o: [{%s}]\n%% for p in o\n{{ p.%s }}\n%% end\n' "$1" "$2"; }
    each 'site: text, gw: address' gw > vpn.fw
    each 'lan: prefix, gw: address' lan > routes.fw
    each 'lan: prefix' lan > acl.fw
    printf '%s\n' '% site hub: bool' hello '% if hub' '% include "vpn.fw"' \
      '% include "routes.fw"' '% include "acl.fw"' '% end' > main.fw
    fwx check main.fw f/*.site --fleet f

- Right: about 2 s. Each spoke is one line and reaches no `% peers`. Printing the hub alone takes 0.4 s, and checking every site with the `% if` block removed takes 1.4 s.
- Seen: 152 s, with exit code 0. It took 27 s for 10,000 sites and 0.2 s for 1,000, and 28 s for 20,000 with vpn.fw as the only include. Leaving the hub off the command line doesn't help.

### For the owner to decide

None of these breaks a written rule, but each could hurt a user.

1. **A range of ports is a subtraction.** `ports = [22, 8000-8080]` passes as `[number]`, and prints as `22,-80` with exit code 0.
2. **A site file that's cut short can open up the firewall.** `lan = 10.0.0.0/8.subnet(16, 4)`, cut after `/8`, gives `permit 10.0.0.0/8`, and 198.51.100.25 can become 198.51.100.2. A last line with no line ending gets no warning.
3. **A new configuration is readable by everyone.** A site file of mode 600 with a password gives a .conf of mode 644 under the usual umask. An existing file keeps its mode.
4. **Any stray `.site` file is a peer, and its name goes in as it is.** `lima copy.site` gives the others a second tunnel to lima's LAN, and `x; permit any.site` gives `tunnel to-x; permit any`.
5. **A main template that's a link takes its includes from beside the link.** With v1/main.fw linked to v2/main.fw, the new template silently gets v1's old includes. An include that's a link out of the folder is refused, but with advice to edit package.stet, which a user doesn't have.
6. **A report can leave out the value at fault.** If `% assert vlans[n].id < 256, "too large"` fails on the tenth item, the report shows `n = 9` and only the first eight items. A calculation over several lines of a site file is reported at its first line.
7. **`check` passes two sites of one name,** such as east/oslo.site and west/oslo.site, though `write` then refuses both. If one fails in a template, the report says "site oslo", and not which.
8. **A broadcast address can be handed out as a host's.** `198.51.100.0/30.address(3)` is allowed, as NOTES.md says. And `% for n in 4 to 1` silently drops its rules.
