# Reviews

## 2027-01-06, at ce74220

One small bug, and none in the arithmetic, the reports or the saving of files.

**Tried,** on the built program:
- 36,000 random chains of `.subnet`, `.next` and `.as_prefix` against a model, and the edges: /0, /32, the last address and 64-bit overflow.
- 8,000 damaged templates and site files, odd line endings and encodings, and very deep nesting. None crashed, or gave output with an error.
- Both limits at their edges, a million lines, a list of a million addresses, and a mesh of 3,000 sites (8 s).
- Odd site names and paths, links, a full disk, and two runs writing one file while one is killed.

### Bugs

**1. A peer whose file name isn't UTF-8 gets a made-up name, with no warning.** This is minor, and needs a name in an older encoding, such as zürich.site copied from a Latin-1 disk.

    mkdir f; touch f/oslo.site "$(printf 'f/z\374rich.site')"
    printf '%% peers o: [{site: text}]\n%% for p in o\nto-{{ p.site }}\n%% end\n' > main.fw
    fwx print main.fw f/oslo.site --fleet f

- Right: README.md says that `site` is the peer's name. So oslo should get that name, or an error about the peer, as it does for a name with a line break or a file that isn't UTF-8.
- Seen: exit code 0, and `to-z`, the bytes F4 8F BB BC, and `rich`. That's U+10FEFC, a private-use character that's in no input. `write` saves it too.

### For the owner to decide

Each of these is a gap that README.md or NOTES.md names or allows, and that could hurt a user.

1. **One site's report can show another's password.** If a peer has `psk = "hunter2` with no closing quote, every site that needs it quotes that line on standard error. A failed calculation shows the peer's private values too, and a failed `.next` its private parent.
2. **Without `--fleet`, a site file can be included.** With `% include "b.site"`, `write main.fw a.site b.site` copies b's private variables into a.conf, and exits with 0. It's refused only for a fleet's files, or as the main template.
3. **A damaged template replaces a good configuration.** A main template of nothing but NUL bytes, as a crash can leave, isn't blank, so it's saved with exit code 0. An include that has been emptied just drops its rules.
4. **`print` can leave half a configuration.** When its output file could only grow to 8 KB, that ended in the middle of a line. It says so and exits with 3, but rule 3 says that nobody ever sees half. `write` is safe.
5. **Networks can still overlap with `check` passing,** which the ticket set out to stop. `staff.next(24)` and `staff.next(26)` both start at 10.4.4.0.
6. **Whether `.next` works depends on how the prefix was written.** `10.4.0.0/22.next(24)` is refused, though the ticket gives every prefix a `.next`. But if `lan` is `10.0.0.0/8.subnet(16, 4)`, then `lan.next(24)` gives 10.5.0.0/24, which may be the next office's. See the open questions in NOTES.md.
7. **A peer can be missing with no warning.** One saved as `c.SITE` isn't in the fleet, so the others get no tunnel to it, and exit with 0.
8. **One file can hold up or end the whole run.** A fleet's file that doubles a text 27 times took 3 GB, and a named pipe called `c.site` hung the run, both for a site with no `% peers`. Forty templates that each include the next twice pass no limit, and were still running when stopped at 20 s.
9. **A long list as a `param` is slow in a loop.** An include for each host, given the list of hosts, took 2 s for 3,000 and 25 s for 10,000.
10. **A mistake of type can wait for a new site.** `check` passes `lan.first.subnet(24, 0)` in a branch that no site takes yet.
