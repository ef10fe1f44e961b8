# Notes

## Open questions
None.

## Rules that must always hold
1. A prefix or an address that I calculate is the one that I asked for, and lies inside its parent prefix. If it wouldn't, I get an error, and never a value that has wrapped around or spilled next door. `net.next(length)` asks for the first prefix of that length to start after `net` ends. So subnets of one size with different numbers never share an address, and nor do prefixes that follow one another by `.next`.
2. A site that has an error or passes a limit gets no output, and nobody ever sees half a configuration, even after a crash. Every other site gets just what it would get alone, unless the error is in a site file that it needs as a peer's.
3. No configuration that's printed or saved is blank or has a NUL byte, so such a one never replaces a site's file.
4. An error in a calculation tells me the site, the values involved, and the file and line of every include that led there.
5. An address is never accepted where a prefix belongs.
6. An include that leads back to itself is refused.
7. A site's configuration depends only on the templates, its own site file, and its peers' names and shared values. So it never gets another site's file, or a private variable except through a shared one that's calculated from it. With the same fleet, it's the same from `print` and `write`, whichever other sites are named, in any order.
8. A site's list of peers has every other site of the fleet exactly once, under no name but its real one, and never the site itself, or else the site gets no output.
9. Each of the fleet's files is read at most once in a run, so both ends of a tunnel agree.
10. A file whose name ends in `.site` is never expanded as a template.

## Other rules
- A subnet of a subnet has the inner one for its parent, and `.as_prefix` takes the address's parent. Prefixes are compared without regard to their parents.
- A shared prefix keeps its parent, so a peer's `.next` stays inside its owner's plan. The report of one that wouldn't shows that parent, even if it's private.
- A site stops at its first error, so each run reports one for each site. A site file that can't be read is that site's error.
- Every variable in a site file is calculated, so a mistake in one is an error even if no template uses it. A branch that isn't taken isn't calculated, and nor is the right side of an `and` or an `or` that's already decided.
- A turn counts as it starts, and a line once all its holes are filled. So a mistake in a line is reported even if that line would pass the limit on bytes. The LF that's added to a last line counts.
- `for n in 4 to 1` has no turns, and doesn't count down.
- A report shows the first 8 items of a list, and 3 levels of lists and records. It shows text as it is, even a password.
- A negative number never counts from the end. It's outside the prefix or the list.
- A prefix's network and broadcast addresses count as inside it, and a prefix is its own subnet 0 at its own length.
- A main template whose name ends in `.site` is refused, with exit code 2, since that means that the template was left out. Any other name is taken for a template. If a site file is misnamed too, that's the one that's reported.
- `write` saves nothing, and exits with 2, if two sites have the same name (ignoring case), or if an output file is one of the templates or site files. It makes the output folder if that's missing.
- An output file that's a symbolic link isn't followed or replaced, so that site isn't saved, and `write` exits with 3.
- A file that isn't UTF-8 is reported as that, even if it has a NUL byte too. A byte-order mark is dropped. A line keeps its ending, LF or CR LF, and a last line with none gets LF. A CR with more text after it on the same line is refused. An include's indentation isn't applied to its lines.
- Before a `%`, any blank or invisible character counts as indentation, such as a no-break space.
- An address with a leading zero, such as 10.04.0.1, is refused, since some tools read that as octal.
- Only what touches a `-` makes it a range, so `2*3-1` is one. A prefix is neither a number nor an address, so `300-10.4.0.0/24.size` subtracts.
- Numbers have 64 bits, and overflow is an error.
- Expressions, blocks and includes nest at most 1,000 deep, so that runaway input gets a report and not a crash. Each operator in a chain counts as a level.
- `and`, `or`, `not`, `if`, `then`, `else`, `true` and `false` can't be names.
- `share` has to be on the same line as the name that it shares, so a stray one can't share the next line's password.
- A folder whose name ends in `.site` isn't one of the fleet. A link is followed, even out of the fleet's folder, and one that leads nowhere is a site whose file can't be read.
- A wrong fleet is reported before a broken template. Reports give a fleet's file by its path through `--fleet`, however the command line wrote it.
- An include whose name ends in `.site` gives exit code 1, even if there's no such file, unless it's one of the fleet's.
- Of a peer's faults, an error in its file is reported first, and then the first declared field that's wrong. A variable that's defined but not shared is reported by its line number, and the line isn't quoted.
- A peer's name is text, so declaring `site` with another type is an error for any site that has a peer.
- In the order of peers, a byte of a name that isn't UTF-8 comes after any ordinary character.
