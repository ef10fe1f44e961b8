# Notes

## Open questions
- **Is the "third" subnet number 2 or number 3?** Subnets and addresses are numbered from 0, as in Terraform and Ansible. So in 10.4.0.0/16, the third /24 is `subnet(24, 2)`, which is 10.4.2.0/24, and `address(10)` is 10.4.0.10.
- **Should a site with an error lose the file from an earlier run?** It keeps it, since that's a whole configuration and may be the only copy. The report says that the file is out of date.
- **What is the parent prefix of an address that's simply written down,** such as 10.4.0.1? It has none, so adding to it is refused until the template says which prefix it's in.

## Rules that must always hold
1. A subnet or an address that I calculate is the one that I asked for, and lies inside its parent prefix. If it wouldn't, I get an error, and never a value that has wrapped around or spilled next door.
2. Subnets of one size with different numbers never share an address.
3. A site with an error gets no output, and nobody ever sees half a configuration, even after a crash. The other sites still get theirs.
4. An error in a calculation tells me the site, the values involved, and the file and line of every include that led there.
5. An address is never accepted where a prefix belongs.
6. An include that leads back to itself is refused.
7. A site's configuration depends only on the templates and its own site file. It never gets another site's values or another site's file.
