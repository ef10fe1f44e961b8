# Notes

## Open questions
None.

## Rules that must always hold
1. A subnet or an address that I calculate is the one that I asked for, and lies inside its parent prefix. If it wouldn't, I get an error, and never a value that has wrapped around or spilled next door.
2. Subnets of one size with different numbers never share an address.
3. A site with an error gets no output, and nobody ever sees half a configuration, even after a crash. The other sites still get theirs, unless the error is in its site file and they need it as a peer.
4. An error in a calculation tells me the site, the values involved, and the file and line of every include that led there.
5. An address is never accepted where a prefix belongs.
6. An include that leads back to itself is refused.
7. A site's configuration depends only on the templates, its own site file, and its peers' names and shared values. It never gets another site's file.
8. A blank configuration is never printed or saved, and never replaces a site's file.
9. A site that passes a limit gets no output at all, and every other site gets just what it would get alone.
10. A site within the limits, whose configuration isn't blank, gets the same text as it would with neither check.
11. A site's list of peers has every other site of the fleet exactly once, and never the site itself, or else the site gets no output.
12. A private variable never reaches another site's configuration, except through a shared one that's calculated from it.
13. With the same fleet, a site gets the same text from `print` and `write`, whichever other sites are named, in any order.
14. Each of the fleet's files is read at most once in a run, so both ends of a tunnel agree.
15. A prefix that `net.next(length)` gives has that length, and is the first such prefix to start after `net` ends.
16. Prefixes that follow one another by `.next` never share an address.
17. A file whose name ends in `.site` is never expanded as a template.
18. No configuration that's printed or saved has a NUL byte.
19. No configuration has a peer's name that isn't that peer's.

## Other rules
- Counting is from 0, so in 10.4.0.0/16 the spec's "third" /24 is `subnet(24, 2)`, and `address(10)` is 10.4.0.10.
- A site with an error keeps its file from an earlier run, since that's a whole configuration and may be the only copy.
- An address that's simply written down has no parent prefix, so it needs `.within` before it's added to.
- A subnet's parent is the prefix that it was divided from, and not one around that. `.next` keeps the parent, and `.as_prefix` takes the address's. Prefixes are compared without regard to their parents.
- A shared prefix keeps its parent, so a peer's `.next` stays inside its owner's plan. The report of one that wouldn't shows that parent, even if it's private.
- Types are checked on the lines that a site reaches, so `check` can pass a template that a new site will fail on.
- A list that's given as a `param` may be checked on every include.
- A site stops at its first error, so each run reports one for each site. A site file that can't be read is that site's error.
- Every variable in a site file is calculated, so a mistake in one is an error even if no template uses it. A branch that isn't taken isn't calculated, and nor is the right side of an `and` or an `or` that's already decided.
- Only spaces, tabs, CR and LF count as blank in a configuration. One that has anything else, even a no-break space, is given out.
- A turn counts as it starts, and a line once all its holes are filled. So a mistake in a line is reported even if that line would pass the limit on bytes. The LF that's added to a last line counts.
- `for n in 4 to 1` has no turns, and doesn't count down.
- A report shows the first 8 items of a list, and 3 levels of lists and records. It shows text as it is, even a password.
- A negative number never counts from the end. It's outside the prefix or the list.
- A prefix's network and broadcast addresses count as inside it, and a prefix is its own subnet 0 at its own length.
- A main template whose name ends in `.site` is refused, with exit code 2, since that means that the template was left out. Any other name is taken for a template. If a site file is misnamed too, that's the one that's reported.
- `write` saves nothing, and exits with 2, if two sites have the same name (ignoring case), or if an output file is one of the templates or site files. It makes the output folder if that's missing.
- An output file that's a symbolic link isn't followed or replaced, so that site isn't saved, and `write` exits with 3.
- Files are UTF-8, and one that isn't is reported as that, even if it has a NUL byte too. A byte-order mark is dropped. A line keeps its ending, LF or CR LF, and a last line with none gets LF. A CR with more text after it on the same line is refused. An include's indentation isn't applied to its lines.
- Before a `%`, any blank or invisible character counts as indentation, such as a no-break space.
- An address with a leading zero, such as 10.04.0.1, is refused, since some tools read that as octal.
- Only what touches a `-` makes it a range, so `2*3-1` is one. A prefix is neither a number nor an address, so `300-10.4.0.0/24.size` subtracts.
- Numbers have 64 bits, and overflow is an error.
- Expressions, blocks and includes nest at most 1,000 deep, so that runaway input gets a report and not a crash. Each operator in a chain counts as a level.
- `and`, `or`, `not`, `if`, `then`, `else`, `true` and `false` can't be names.
- `share` has to be on the same line as the name that it shares, so a stray one can't share the next line's password.
- A folder whose name ends in `.site` isn't one of the fleet. A link is followed, even out of the fleet's folder, and one that leads nowhere is a site whose file can't be read.
- A wrong fleet is reported before a broken template. Reports give a fleet's file by its path through `--fleet`, however the command line wrote it.
- With `--fleet`, a template or an include that's one of the fleet's files is refused, with exit code 2, since it would give out that site's private variables. Any other include whose name ends in `.site` gives exit code 1, even if there's no such file.
- Of a peer's faults, an error in its file is reported first, and then the first declared field that's wrong. A variable that's defined but not shared is reported by its line number, and the line isn't quoted.
- A peer's name is text, so declaring `site` with another type is an error for any site that has a peer. So is declaring it when a peer's name has a line break, which would add a line to the configuration, or isn't UTF-8.
- In the order of peers, a byte of a name that isn't UTF-8 comes after any ordinary character.
